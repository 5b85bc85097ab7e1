import random
import ./curve { Curve }
import ./fixtures { curve_through, line }
import ./model
import ./sample { Sample }

fn between(findings: Findings, first: Choice, second: Choice, level: Level) -> Comparison? {
  (some(a), some(b)) =
    (side_of(findings, first), side_of(findings, second)) else panic("not offered")
  compare(a, b, level)
}

fn spans(found: Comparison?) -> List<(Int, Int)> {
  (found?.gap?.ranges else []).map(it => (it.least, it.most))
}

test "a tie favors the choice that is higher in the menus being older, whichever is first" {
  lone = Sample { letter: :a, age: 1500, error: 12 }

  // B is listed above A, and Timber 3 above them both.
  samples = [
    Sample { ..lone, letter: :b },
    lone,
    Sample { ..lone, letter: :c, is_linked: true, timber: :three },
  ]
  findings = linking.date_all(line(0.0), samples, 954)
  higher = each(Choice.sample(:b), Choice.timber(:three))
  expect spans(between(findings, higher, :sample(:a), 954)) == [(-33, 34)]
  expect spans(between(findings, :sample(:a), higher, 954)) == [(-34, 33)]
}

test "a date of 5,000 years has a gap, and one of 5,001 only has one within its timber" {
  set_time_limit(120s)
  years = each(5000, 5001)

  // Every year of the plateau has weight for A and C, and B matches only the last year.
  plateau = curve_through([(1, 500.0, 0.0), (years, 500.0, 0.0), (years + 1, 900.0, 0.0)])
  long = Sample { letter: :a, age: 500, error: 5, is_linked: true }
  samples = [long, Sample { letter: :b, age: 900, error: 5 }, Sample { ..long, letter: :c }]
  findings = linking.date_all(plateau, samples, 954)
  (first, second) =
    each((Choice.sample(:a), Choice.sample(:b)), (Choice.sample(:b), Choice.sample(:a)))
  found = between(findings, first, second, 954) else panic("undated")
  expect (found.gap is none) == (years > 5000) and found.order.total() > 0
  expect spans(between(findings, :sample(:a), :sample(:c), 954)) == [(0, 0)]
}

test "with no date there is nothing to compare, even within one timber" {
  lost = Sample { letter: :a, age: 9000, error: 5, is_linked: true }
  findings = linking.date_all(line(0.0), [lost, Sample { letter: :b, age: 1500, error: 5 }], 954)
  expect between(findings, :sample(:a), each(Choice.sample(:b), Choice.timber(:one)), 954) is none
}

test "any two choices in a survey compare as the plain model says" (seed: u64, level: Level) {
  (knots, invented) = model.invent(seed, 5)
  var rng = random.new(seed)
  samples = invented.map(it => Sample {
    ..it,
    timber: Timber.all[rng.below(2)],
    is_linked: rng.below(3) > 0,
  })

  findings = linking.date_all(Curve(knots), samples, level)

  // Each entry of the menus has its timber, if it's in one, and its date.
  var listed = List<(Choice, Timber?, Outcome)>()
  for timber in Timber.all {
    if findings.outermost_ring(timber) is some(outer) {
      listed.push((:timber(timber), timber, outer))
    }
  }

  for finding in findings.samples {
    timber = if finding.sample.is_linked { some(finding.sample.timber) } else { none }
    listed.push((:sample(finding.sample.letter), timber, finding.outcome))
  }

  i = rng.below(listed.size)
  j = (i + 1 + rng.below(listed.size - 1)) % listed.size
  (:dated(first), :dated(second)) = (listed[i].2, listed[j].2) else panic("undated")
  is_one_timber = listed[i].1 is not none and listed[i].1 == listed[j].1
  due = if is_one_timber {
    Map.of([first.best_year - second.best_year], gap => (gap, i128(1)))
  } else {
    model.gap_weights(first.odds, second.odds)
  }

  found = between(findings, listed[i].0, listed[j].0, level) else panic("undated")
  expect found.is_by_rings == is_one_timber and found.order == model.order(due)
  expect spans(found).flat_map(((from, to)) => List.filled_by(to - from + 1, k => from + k))
    == model.chosen_gaps(due, level, is_first_higher: i < j)
}
