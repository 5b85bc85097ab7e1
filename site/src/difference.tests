import ./model

test "two short dates have the order and the gaps that can be worked out by hand" {
  (first, second) =
    (Odds { youngest: 11, weights: [1, 2] }, Odds { youngest: 10, weights: [3, 0, 5] })
  expect order(first, second) == Order { older: 9, same: 10, younger: 5 }
  expect gaps(first, second) == GapOdds { least: -1, weights: [5, 10, 3, 6] }
}

type Few = List<u32> where 1 <= it.size <= 40

// As in a real date, one year has the peak.
fn odds_from(youngest: Int, numbers: Few) -> Odds {
  var weights: List<Weight> = numbers.map(it => Int(it) % peak_weight)
  weights[Int(numbers[0]) % weights.size] = peak_weight
  Odds { youngest, weights }
}

test "the order and the gaps are those of trying every pair of years" (a: Few, b: Few, offset: u8) {
  (first, second) = (odds_from(Int(offset) % 100 - 50, a), odds_from(0, b))
  (found, unit) = (gaps(first, second), unit_for(first, second))
  due = model.gap_weights(first, second)
  for gap, weight in due { expect found.weights[gap - found.least] == weight / unit }
  expect found.weights.size == due.size and order(first, second) == model.order(due)
}

test "the longest and heaviest dates have exact gaps, whose ranges can be chosen" {
  set_time_limit(120s)
  flat = Odds { youngest: 0, weights: List.filled(max_years, peak_weight) }
  found = gaps(flat, flat)
  expect found.weights == List.filled_by(9999, k => (5000 - (k - 4999).abs()) * 10_000_000)

  // Of the 25 million pairs, 25,000 may be left out. Beyond ±4842 lie 157 × 158, and each of those
  // two gaps has 158, so there is room to leave out one.
  expect found.ranges(999).map(it => (it.least, it.most)) == [(-4841, 4842)]
}

test "the order is exact for dates as long as the longest curve" {
  flat = Odds { youngest: -1000, weights: List.filled(101_001, peak_weight) }
  pair = i128(peak_weight) * peak_weight
  half = pair * 101_001 * 50_500
  expect order(flat, flat) == Order { older: half, same: pair * 101_001, younger: half }
}
