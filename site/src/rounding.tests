import random
import ./curve { Knot }
import ./fixtures { curve_through, line, zigzag }
import ./model
import ./sample { Letter, Sample }
import ./wording

const tens = Scale { notation: :before_present, rounding: :ten }

fn written(scale: Scale, ranges: [Range]) -> Text {
  wording.span_list(ranges, scale.notation).join(", ")
}

fn rounded_alone(scale: Scale, on: Curve, age: Int, error: Int) -> Text {
  findings = linking.date_all(on, [Sample { letter: :a, age, error }], 954)
  written(scale, scale.alone(findings.samples[0], on))
}

test "1 BC and AD 1 are round, and no end passes them" {
  scale = Scale { notation: :bc_ad, rounding: :ten }
  years = [-11, -10, -2, -1, 1, 2, 10, 11].filter_map(calendar.from_signed)
  expect years.map(it => scale.notation.year(scale.next(it, :older))).join(", ")
    == "20 BC, 10 BC, 10 BC, 1 BC, AD 1, AD 1, AD 10, AD 10"
  expect years.map(it => scale.notation.year(scale.next(it, :younger))).join(", ")
    == "10 BC, 10 BC, 1 BC, 1 BC, AD 1, AD 10, AD 10, AD 20"
}

test "cal BP is rounded outward on both sides of zero" {
  years = [-11, -10, -1, 0, 1, 1949, 1951]
  expect years.map(it => tens.next(it, :older)) == [-10, -10, 0, 0, 10, 1950, 1960]
  expect years.map(it => tens.next(it, :younger)) == [-20, -10, -10, 0, 0, 1940, 1950]
}

test "an end may land on the curve's last year, but not pass it" {
  (youngest, oldest, due) = each(
    (1000, 1020, "1020–1000 cal BP"),
    (1001, 1020, "1020–1006 cal BP"),
    (1000, 1019, "1014–1000 cal BP"),
  )
  short = curve_through([(youngest, F64(youngest), 0.0), (oldest, F64(oldest), 0.0)])
  expect rounded_alone(tens, short, 1010, 2) == due
}

test "two ranges that would touch or overlap keep the ends that face each other" {
  // Only the two years match.
  (younger, older, due) = each(
    (1043, 1063, "1070–1060 cal BP, 1050–1040 cal BP"),
    (1043, 1057, "1060–1057 cal BP, 1043–1040 cal BP"),
    (1043, 1047, "1050–1047 cal BP, 1043–1040 cal BP"),
  )
  expect rounded_alone(tens, matching([younger, older]), 500, 5) == due

  // 1 BC and AD 1 are different years, but have none between them.
  expect rounded_alone(Scale { ..tens, notation: :bc_ad }, matching([1946, 1953]), 500, 5)
    == "10–4 BC, AD 4–10"
}

// A curve that is at 500 in just these years.
fn matching(years: [Int]) -> Curve {
  curve_through(
    List
      .filled_by(100, i => years[0] - 50 + i)
      .map(year => (year, if years.has(year) { 500.0 } else { 900.0 }, 0.0))
  )
}

test "a timber is only rounded if that keeps its ring spacing" {
  (ring, outer_due, inner_due) =
    each((30, "1260–1240 cal BP", "1290–1270 cal BP"), (35, "1257–1243 cal BP", "1292–1278 cal BP"))
  outer = Sample { letter: :a, age: 1250, error: 5, is_linked: true }
  inner = Sample { ..outer, letter: :b, age: 1250 + ring, ring }
  elsewhere = Sample { ..outer, letter: :c, ring: 3, timber: :two }
  findings = linking.date_all(line(0.0), [outer, inner, elsewhere], 960)
  expect written(tens, tens.outermost(findings, :one, line(0.0))) == outer_due
  expect findings.samples[..2].map(it => written(tens, tens.outcome(findings, it, line(0.0))))
    == [outer_due, inner_due]
}

test "an outermost ring may pass the curve's end, but not take a sample past it" {
  short = curve_through([(1003, 1003.0, 0.0), (1117, 1117.0, 0.0)])
  (age, due) = each((1030, "940–920 cal BP"), (1110, "1014–1000 cal BP"))
  findings =
    linking.date_all(short, [Sample { letter: :a, age, error: 2, ring: 100, is_linked: true }], 954)
  expect written(tens, tens.outermost(findings, :one, short)) == due
}

fn ends(ranges: [Range]) -> List<Int> { ranges.flat_map(it => [it.youngest, it.oldest]) }

fn exact_ends(outcome: Outcome) -> List<Int> { ends(outcome.dating()?.ranges else []) }

test "random surveys are rounded as the plain model rounds them" (seed: u64, scale: Scale) {
  // The curves are short and jagged, and lie near 1 BC or near 0 cal BP.
  var rng = random.new(seed), knots = List<Knot>(), year = [1880, -60][rng.below(2)]
  for _ in 0..14 {
    knots.push(Knot { year, age: F64(1000 + rng.below(100)), error: 0.0 })
    year += 1 + rng.below(20)
  }

  samples = Letter.all[..4].map(letter => Sample {
    letter,
    age: 1000 + rng.below(100),
    error: 3 + rng.below(20),
    ring: [1, 5, 10, 10][rng.below(4)] * rng.below(4),
    is_linked: rng.below(4) > 0,
    timber: Timber.all[rng.below(2)],
  })

  on = Curve(knots)
  findings = linking.date_all(on, samples, 1 + rng.below(999))
  (step, is_bp) = (scale.rounding.step, scale.notation == :before_present)

  for finding in findings.samples {
    exact = exact_ends(finding.alone)
    due = model.round_dates([exact, exact], step, is_bp, knots)[1]
    expect ends(scale.alone(finding, on)) == due
    if not finding.sample.is_linked { expect ends(scale.outcome(findings, finding, on)) == due }
  }

  for timber in Timber.all {
    outer = findings.outermost_ring(timber) else continue
    linked = findings.samples.filter(it => it.sample.is_in(timber))
    exact: List<List<Int>> = [exact_ends(outer)] + linked.map(it => exact_ends(it.outcome))
    expect [ends(scale.outermost(findings, timber, on))]
        + linked.map(it => ends(scale.outcome(findings, it, on)))
      == model.round_dates(exact, step, is_bp, knots)
  }
}
