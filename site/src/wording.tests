import random
import ./calibration { Reading }
import ./fixtures { curve_through, line, zigzag }
import ./linking
import ./model
import ./practice { Shape }
import ./sample { Sample }

fn dated(curve: Curve, readings: [Reading], at: Level) -> Dating {
  calibration.date(curve, readings, at).dating() else panic("undated")
}

// Every year of a plateau ties, and the years on either side of it are impossible.
fn on_plateau(year_count: Int, at: Level) -> Dating {
  plateau = curve_through([
    (0, 0.0, 0.0),
    (1, 500.0, 0.0),
    (year_count, 500.0, 0.0),
    (year_count + 1, 1000.0, 0.0),
  ])
  dated(plateau, [Reading { age: 500.0, error: 10.0 }], at)
}

test "ties are mentioned once five years are left out" {
  expect cautions(on_plateau(10, 600), false) == []
  expect cautions(on_plateau(10, 500), false) == [
    "5 years that were left out are just as probable as the last one chosen. Of years that tie, the older are taken.",
  ]
}

test "the note counts every tied year that was left out" (extra: u8, at: Level) {
  year_count = 2 + Int(extra)
  left_out = year_count - (year_count * at).ceil_div(1000)
  notes = cautions(on_plateau(year_count, at), false)
  expect notes.size == if left_out >= 5 { 1 } else { 0 }
  expect notes.all(note => note.starts_with("{left_out} years that were left out"))
}

test "one caution never hides another" {
  flat = curve_through([(0, 500.0, 0.0), (9, 500.0, 0.0)])
  dating = dated(flat, [Reading { age: 530.0, error: 10.0 }], 500)
  expect cautions(dating, false).map(it => it.first_bytes(14))
    == ["Even the best ", "The curve ends", "5 years that w"]
  expect cautions(dating, true)[0].starts_with("The linked samples disagree")
  expect spans(:dated(dating), :before_present)
    == "9–5 cal BP (poor fit) (cut off by the curve's end)"
}

test "a pointed year is in a range as far as each end, and no further" {
  // The range is 1401 to 1600.
  dating = dated(line(30.0), [Reading { age: 1500.0, error: 40.0 }], 954)
  expect [1400, 1401, 1600, 1601].map(year => year_chance(dating, year))
    == ["0.11%, left out", "0.11%, in a range", "0.11%, in a range", "0.10%, left out"]
}

test "only a share that would round to nothing is written as less than a tenth" {
  // Each of the ten years has a billion.
  dating = on_plateau(10, 500)
  expect [4_900_000, 5_100_000, 40_000_000].map(weight => percent(dating, weight))
    == ["<0.1%", "0.1%", "0.4%"]
}

test "linking is only said to narrow a date that it has made shorter" {
  ten = on_plateau(20, 500)
  expect effect_of_linking(ten, on_plateau(18, 500)).contains("Linking narrows that to 9,")
  expect effect_of_linking(ten, ten).contains("Linking makes that 10,")
}

test "linking is called narrowing only with a good fit, and a compromise just with a poor one" (
  first: u8,
  second: u8,
  ring: u8,
  at: Level,
) {
  error = each(5, 40)
  outer = Sample { letter: :a, age: 1000 + Int(first), error, is_linked: true }
  inner = Sample { ..outer, letter: :b, age: 1000 + Int(second), ring }
  for finding in linking.date_all(zigzag(), [outer, inner], at).samples {
    (:dated(alone), :dated(linked)) = (finding.alone, finding.outcome) else panic("undated")
    is_shorter = linked.year_count() < alone.year_count()
    words = reason(finding, zigzag(), true)
    expect words.contains("narrow") == (is_shorter and not linked.marks.is_poor_fit)
    expect words.contains("a compromise, and isn't a better date") == linked.marks.is_poor_fit
    expect words.contains("short range") == (is_shorter and linked.marks.is_poor_fit)
  }
}

test "a steep curve is said to tighten a date of any length, and its years are never called few" (
  error: u8,
  at: Level,
) {
  steep = curve_through([(0, 0.0, 10.0), (1000, 4000.0, 10.0)])
  sample = Sample { letter: :a, age: 2000, error: 1 + Int(error) }
  finding = linking.date_all(steep, [sample], at).samples[0]
  words = reason(finding, steep, false)
  expect not words.contains("few")

  // A single year has no slope.
  if finding.outcome is :dated(dating) and dating.year_count() > 1 {
    expect words.contains("a steep curve tightens the date")
  }
}

// Each stretch of this curve is flat, at one of four distances from 500, so many years tie.
fn stepped_curve(seed: u64) -> Curve {
  var rng = random.new(seed), rows = List<(Int, F64, F64)>()
  for i in 0..6 {
    age = if i == 3 { 500.0 } else { [500.0, 510.0, 520.0, 900.0][rng.below(4)] }
    rows += [(3 * i, age, 0.0), (3 * i + 2, age, 0.0)]
  }

  curve_through(rows)
}

// Checks what's said of several ranges against the weight of each year between them.
fn expect_splits_explained(dating: Dating, words: Str) {
  (stretches, has_tie) = model.splits(dating)
  expect words.contains("best in {stretches} stretches") == (stretches > 1)
  expect words.contains("stretch") == (stretches > 1)
  expect words.lower_ascii().contains("less probable") == (stretches > 1)
  expect words.contains(" tie") == has_tie

  // Some of the years between may tie, and the curve may have made some of the splits.
  expect not words.contains("are less probable")
  expect words.contains("A tie alone separates these ranges") == (stretches == 1)
  expect words.contains("A tie alone separates some of the ranges") == (stretches > 1 and has_tie)
}

test "at every age of the practice curve, each split is put down to its own cause" {
  curve = Curve(Shape {}.knots())
  at = each(683, 954)
  for age in 2100..=2760 {
    finding = linking.date_all(curve, [Sample { letter: :a, age, error: 15 }], at).samples[0]
    dating = finding.outcome.dating() else panic("undated")
    if dating.ranges.size > 1 {
      expect_splits_explained(dating, reason(finding, curve, false))
    }
  }
}

test "an explanation never ranks a year below one that it ties with" (seed: u64, at: Level) {
  curve = stepped_curve(seed)
  finding = linking.date_all(curve, [Sample { letter: :a, age: 500, error: 10 }], at).samples[0]
  dating = finding.outcome.dating() else panic("undated")
  words = reason(finding, curve, false)
  if dating.ranges.size > 1 {
    expect_splits_explained(dating, words)
  } else {
    years = List.filled_by(18, year => year)
    weights = years.map(year => dating.odds.weights.get(year - dating.odds.youngest) else 0)
    chosen = years.filter(year => dating.ranges.any(range => range.has(year)))
    best = years.filter(year => chosen.any(it => weights[it] == weights[year]))
    are_together = best[best.size - 1] - best[0] + 1 == best.size
    expect not words.contains("less probable")
    expect are_together or not words.contains("best matches all lie in one stretch")
    expect words.contains("steep") or words.contains("tie left out") == not are_together
  }
}

test "a tie is named even if it leaves out a single year between two ranges" {
  // The years 1 to 3 tie, and year 0 is the best.
  curve = curve_through([(0, 500.0, 0.0), (1, 510.0, 0.0), (3, 510.0, 0.0), (4, 900.0, 0.0)])
  finding = linking.date_all(curve, [Sample { letter: :a, age: 500, error: 10 }], 700).samples[0]
  expect spans(finding.outcome, :before_present).starts_with("3–2 cal BP, 0 cal BP")
  expect reason(finding, curve, false).starts_with("A tie alone separates these ranges")
}
