import ./calendar { Notation }
import ./fixtures { curve_through, zigzag }
import ./rounding { Rounding }
import ./sample { Sample }
import ./sheet { SheetRow, read_sheet }
import ./timber { no_names }

fn exact(notation: Notation) -> Scale { Scale { notation, rounding: :exact } }

test "every range gets a row under the right headings, however many there are" {
  // Only the odd years match, and each is a range of its own.
  saw = curve_through(
    List.filled_by(13, year => (year, if year % 2 == 1 { 500.0 } else { 900.0 }, 0.0))
  )
  findings =
    linking.date_all(saw, [Sample { letter: :b, name: "Peg", age: 500, error: 5, ring: 9 }], 900)
  lines =
    rows(findings, no_names, saw, "Saw", 900, exact(:before_present)).map(row => row.join("|"))
  expect lines[0]
    == "Sample|Name|Age BP|Uncertainty|Linked at ring|Curve|Probability asked for|From|To|Probability|Cautions|Timber|Rounding"
  expect lines[1..]
    == [11, 9, 7, 5, 3, 1].map(
      year => "B|Peg|500|5||Saw|90.0%|{year} cal BP|{year} cal BP|16.7%|||"
    )[..]
  expect wording.spans(findings.samples[0].outcome, :before_present)
    == "11 cal BP, 9 cal BP, 7 cal BP, 5 cal BP, 3 cal BP, 1 cal BP"
}

test "a poor fit is blamed on the links only in the rows of samples that have them" {
  first = Sample { letter: :a, age: 1050, error: 5, is_linked: true }
  second = Sample { ..first, letter: :b, age: 1080 }
  stray = Sample { letter: :c, age: 1315, error: 5 }
  findings = linking.date_all(zigzag(), [first, second, stray], 954)
  cautions = read_sheet(rows(findings, no_names, zigzag(), "", 954, exact(:bc_ad)))
    .map(row => row.cautions.first_bytes(18))
  expect cautions
    == ["The linked samples", "The linked samples", "Even the best year", "The linked samples"]
}

test "on a curve that passes AD 1950, the warning is written for a late timber and nothing else" (
  age: u8,
  ring: u8,
  level: Level,
) {
  // The years run from AD 2050 to AD 1650, so a sample alone can be later than AD 1950 too.
  recent = curve_through([(-100, 0.0, 0.0), (300, 400.0, 0.0)])
  linked = Sample { letter: :a, age, error: 5, ring, is_linked: true }
  stray = Sample { ..linked, letter: :b, is_linked: false }
  findings = linking.date_all(recent, [linked, stray], level)
  some(:dated(outer)) = findings.outermost_ring(:one) else panic("undated")
  is_late =
    outer.ranges.any(range => calendar.era_of(range.youngest) is :ad(number) and number > 1950)

  warning = "later than AD 1950"
  for row in read_sheet(rows(findings, no_names, recent, "", level, exact(:bc_ad))) {
    expect row.cautions.contains(warning) == (is_late and row.sample != "B")
  }

  notation = each(Notation.all)
  expect wording.spans(:dated(outer), notation).contains(warning) == is_late
  for finding in findings.samples {
    expect not wording.spans(finding.alone, notation).contains(warning)
    expect wording.spans(finding.outcome, notation).contains(warning)
      == (is_late and finding.sample.is_linked)
  }
}

type Linked = nobody | one | both

test "the copy ends with the rows that a linked sample at ring 0 would have, dated or not" (
  age: u8,
  level: Level,
  rounding: Rounding,
) {
  (linked, notation) = (each(Linked.all), each(Notation.all))

  // The second sample may fit, disagree, be off the curve, or be further in than the curve is long.
  (other_age, ring) = each((1150, 40), (1290, 0), (9000, 40), (1150, 600))
  outer = Sample { letter: :a, age: 1000 + Int(age), error: 5, is_linked: linked != :nobody }
  inner = Sample { letter: :b, age: other_age, error: 5, ring, is_linked: linked == :both }
  findings = linking.date_all(zigzag(), [outer, inner], level)
  found =
    read_sheet(rows(findings, no_names, zigzag(), "Zigzag", level, Scale { notation, rounding }))
  due = found.filter(row => row.sample == "A" and outer.is_linked).map(row => SheetRow {
    ..row,
    sample: "",
    name: "Outermost ring",
    age: "",
    uncertainty: "",
    ring: "0",
  })

  sample_rows = found.count(row => row.sample != "")
  expect found[sample_rows..] == due[..]
}

test "timbers end the copy in order of number, each with its own cautions" {
  first = Sample { letter: :a, age: 1050, error: 5, is_linked: true, timber: :four }
  second = Sample { ..first, letter: :b, age: 1080 }
  lone = Sample { ..first, letter: :c, age: 1315, timber: :two }
  stray = Sample { ..first, letter: :d, is_linked: false }
  findings = linking.date_all(zigzag(), [first, second, lone, stray], 954)
  found = read_sheet(rows(findings, ["Unused", "", "", "Lid"], zigzag(), "", 954, exact(:bc_ad)))
  expect found.map(row => "{row.sample}|{row.cautions.first_bytes(18)}|{row.timber}") == [
    "A|The linked samples|Timber 4: Lid",
    "B|The linked samples|Timber 4: Lid",
    "C|Even the best year|Timber 2",
    "D||",
    "|Even the best year|Timber 2",
    "|The linked samples|Timber 4: Lid",
  ]
}

test "rounding changes only the years and the last column" (
  age: u8,
  ring: u8,
  level: Level,
  scale: Scale,
) {
  // These may be cut off, a poor fit, later than AD 1950 or undated.
  recent = curve_through([(-97, 0.0, 0.0), (60, 150.0, 0.0), (110, 100.0, 0.0), (203, 220.0, 0.0)])
  first = Sample { letter: :a, age, error: 5, ring: ring / 10 * 5, is_linked: true }
  second = Sample { ..first, letter: :b, age: 130, error: 20, ring: 100 }
  findings = linking.date_all(
    recent,
    [first, second, Sample { ..first, letter: :c, is_linked: false }],
    level,
  )
  before = read_sheet(rows(findings, no_names, recent, "", level, exact(scale.notation)))
  after = read_sheet(rows(findings, no_names, recent, "", level, scale))
  expect after.size == before.size
  for i, row in after {
    expect SheetRow { ..row, from: before[i].from, to: before[i].to, rounding: "" } == before[i]
    expect row.rounding.starts_with("Outward to {scale.rounding.label} years")
      == (scale.rounding != :exact)
  }
}
