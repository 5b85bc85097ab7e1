import ./curve { Curve, Knot }
import ./linking
import ./paths
import ./report
import ./rounding { Rounding, Scale }
import ./sheet { read_sheet }
import ./wording
import ./zoom { Zoom }

test "any measurement near the practice curve can be dated, described and drawn" (
  offset: u8,
  error: Uncertainty,
  ring: Ring,
  is_linked: Bool,
  wiggle: Wiggle,
  level: Level,
  closeness: Zoom,
) {
  var edited = Survey { ..Survey.example(), level }
  for change in [
    Edit.age(1950 + 4 * Int(offset)),
    :error(error),
    :ring(ring),
    :link_all(is_linked),
    :wiggle(wiggle),
  ] {
    edited.apply(change)
  }

  shaped = Curve(edited.shape.knots())
  findings = linking.date_all(shaped, edited.samples, level)
  shown = closeness.frame(shaped, findings, 0)
  rows =
    report.rows(findings, no_names, shaped, "", level, Scale { notation: :bc_ad, rounding: :exact })
  expect read_sheet(rows).count(row => row.sample != "") >= 3
  expect not wording.reason(findings.samples[0], shaped, is_linked).is_empty()
  expect not shown.year_ticks(:bc_ad).is_empty() and not shown.age_ticks().is_empty()
  :dated(dating) = findings.samples[0].outcome else return
  expect dating.ranges.any(range => range.has(dating.best_year))
  for range in dating.ranges {
    expect shown.has(range.oldest) and shown.has(range.youngest)
    expect not paths.shadow(shown, shaped, range).contains("NaN")
  }
}

type Few = List<Sample> where 1 <= it.size <= 3

// No proof follows `exp` or `ln`, so only this shows that dating never panics.
test "samples on any curve that can be pasted are dated, described and drawn" (
  first: Knot,
  second: Knot,
  samples: Few,
  level: Level,
  closeness: Zoom,
) {
  // A long curve is slow, and the next test has the longest.
  younger = Knot { ..first, year: min(first.year, 99_000) }
  older = Knot { ..second, year: younger.year + 1 + second.year.abs() % 1000 }
  show_everything(Curve([younger, older]), samples, level, closeness)
}

test "twelve samples are dated, described and drawn at the very limits of what can be entered" {
  set_time_limit(120s)
  (oldest, curve_error) = each((-999, 0.0), (-999, 10_000.0), (100_000, 0.0))
  (age, error) = each((0, 1), (60_000, 5000))
  steepest = Curve([
    Knot { year: -1000, age: -10_000.0, error: curve_error },
    Knot { year: oldest, age: 100_000.0, error: curve_error },
  ])

  // The samples disagree as much as they can.
  samples = Letter.all.map(letter => Sample {
    letter,
    age: if letter == :h { 60_000 - age } else { age },
    error,
    ring: if letter == :a { min(5000, oldest + 1000) } else { 0 },
    is_linked: true,
  })

  show_everything(steepest, samples, 999, :all_samples)
}

fn show_everything(on: Curve, samples: [Sample], level: Level, closeness: Zoom) {
  findings = linking.date_all(on, samples, level)
  shown = closeness.frame(on, findings, 0)
  for rounding in Rounding.all {
    rows = report.rows(findings, no_names, on, "", level, Scale { notation: :bc_ad, rounding })
    expect read_sheet(rows).count(row => row.sample != "") >= samples.size
  }

  expect not shown.year_ticks(:bc_ad).is_empty() and not shown.age_ticks().is_empty()
  for finding in findings.samples {
    expect not wording.reason(finding, on, finding.sample.is_linked).is_empty()
  }

  :dated(dating) = findings.samples[0].outcome else return
  for range in dating.ranges {
    expect shown.has(range.oldest) and shown.has(range.youngest)
    expect not paths.shadow(shown, on, range).contains("NaN")
  }
}

test "samples can be added up to twelve and removed down to one, even at the innermost ring" {
  var edited = Survey.example()
  edited.apply(:ring(5000))
  for _ in 0..10 { edited.apply(:add_sample) }
  expect edited.samples.map(it => Int(it.ring)) == [5000, 45, 110] + List.filled(9, 5000)
  for _ in 0..12 { edited.apply(:remove_sample) }
  expect edited.samples.map(it => it.letter) == [Letter.a]
}

test "a chosen timber is cleared however it's emptied, and a chosen sample only if it's removed" {
  var edited = Survey.example()
  chosen = Choices { first: Choice.timber(:two), second: Choice.sample(:a) }
  for change in [Edit.timber(:two), :link(true), :compare(chosen)] { edited.apply(change) }
  expect edited.compared == chosen
  emptying = each(Edit.link(false), Edit.link_all(false), Edit.timber(:three), Edit.remove_sample)
  edited.apply(emptying)
  left = Choices { second: if emptying == :remove_sample { none } else { chosen.second } }
  expect edited.compared == left

  // Neither comes back with a new sample in that timber.
  for change in [Edit.add_sample, :timber(:two), :link(true)] { edited.apply(change) }
  expect edited.compared == left
}
