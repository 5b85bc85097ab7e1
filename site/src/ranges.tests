fn spans(weights: [Weight], level: Level) -> List<(Int, Int, Int)> {
  Odds { youngest: 100, weights }.ranges(level).map(it => (it.youngest, it.oldest, it.weight))
}

test "years join from the most probable downward" {
  weights: List<Weight> = [5, 40, 10, 30, 15]
  expect spans(weights, 400) == [(101, 101, 40)]
  expect spans(weights, 401) == [(101, 101, 40), (103, 103, 30)]
  expect spans(weights, 850) == [(101, 101, 40), (103, 104, 45)]
  expect spans(weights, 851) == [(101, 104, 95)]
  expect spans(weights, 999) == [(100, 104, 100)]
}

test "one excluded year keeps two ranges apart" {
  expect spans([25, 25, 1, 25, 24], 954) == [(100, 101, 50), (103, 104, 49)]
}

test "of years that tie, the oldest are taken, and no more than are needed" {
  expect spans([7, 7, 7, 7], 500) == [(102, 103, 14)]
}

test "a tie goes to the older year even if the younger would join a range" {
  expect spans([50, 20, 10, 20], 700) == [(100, 100, 50), (103, 103, 20)]
}

test "with no weight there are no ranges" {
  expect spans([], 954).is_empty()
  expect spans([0, 0], 954).is_empty()
}

test "matches picking the best remaining year, one at a time" (bytes: List<u8>, level: Level) {
  // With only three different weights, the last year taken nearly always ties with another.
  variety = each(256, 3)
  weights: List<Weight> = bytes.map(byte => Int(byte) % variety)
  var left = copy weights, picked = List<Int>()
  while (weights.sum() - left.sum()) * 1000 < level * weights.sum() {
    most = left.max()
    best = left.find_last_where(weight => weight == most) else panic("nothing is left")
    picked.push(100 + best)
    left[best] = 0
  }

  var years = List<Int>()
  for (youngest, oldest, _) in spans(weights, level) {
    for year in youngest..=oldest { years.push(year) }
  }

  expect years == picked.sorted()
}
