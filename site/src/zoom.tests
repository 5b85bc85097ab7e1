import ./fixtures { line }
import ./sample { Sample }

// At this level each sample has just the year that equals its age.
fn years_shown(zoom: Zoom, samples: [Sample]) -> (Int, Int) {
  shown = zoom.frame(line(0.0), linking.date_all(line(0.0), samples, 1), 0)
  (shown.oldest, shown.youngest)
}

const early = Sample { letter: :a, age: 1600, error: 10 }
const late = Sample { letter: :b, age: 1300, error: 10 }

test "each zoom shows its dates with a margin" {
  expect years_shown(:this_sample, [early, late]) == (1620, 1580)
  expect years_shown(:all_samples, [early, late]) == (1720, 1180)
  expect years_shown(:whole_curve, [early, late]) == (2000, 1000)
}

test "with no date to close in on, the whole curve shows" {
  expect years_shown(:this_sample, [Sample { ..early, age: 9000 }]) == (2000, 1000)
}

test "an outermost ring beyond the curve's end stays in view" {
  expect years_shown(:whole_curve, [Sample { ..late, ring: 500, is_linked: true }]) == (2000, 800)
}
