// Chooses the ranges of years that cover a probability. Weights are whole numbers, so the sums here
// are exact and the claims about them can be proved.

// How probable a year is, beside the other years.
pub type Weight = Int where it >= 0

// The probability to cover, in tenths of a percent.
pub type Level = Int where 1 <= it <= 999

// `weights[i]` belongs to the year `youngest + i`. Every other year has no weight.
pub data Odds { youngest: Int, weights: List<Weight> }

// A run of whole years, with both ends included, and the sum of their weights.
pub data Range { youngest: Int, oldest: Int, weight: Int }

pub fn Range.has(self, year: Int) -> Bool { @youngest <= year <= @oldest }

pub fn Range.year_count(self) -> Int { @oldest - @youngest + 1 }

pub spec fn is_in(ranges: [Range], year: Int) -> Bool {
  any range in ranges { range.youngest <= year <= range.oldest }
}

pub spec fn is_weighed_right(odds: Odds, range: Range) -> Bool {
  (from, to) = (range.youngest - odds.youngest, range.oldest - odds.youngest + 1)
  0 <= from < to <= odds.weights.size and range.weight == odds.weights[from..to].sum()
}

// Returns the ranges from youngest to oldest.
pub fn Odds.ranges(self, level: Level) -> List<Range> {
  spec covered = result.sum(range => range.weight)
  spec wanted = level * @weights.sum()

  // Each range has exactly the weight of its own years.
  claim every range in result { is_weighed_right(self, range) }

  // The ranges cover the probability, and wouldn't if any one of their years were left out.
  claim covered * 1000 >= wanted
  claim every i in 0..@weights.size {
    if is_in(result, @youngest + i) { (covered - @weights[i]) * 1000 < wanted }
  }

  // No year in a range is less probable than a year outside, so no range bridges an excluded year.
  claim every i in 0..@weights.size {
    every j in 0..@weights.size {
      if is_in(result, @youngest + i) and not is_in(result, @youngest + j) {
        @weights[i] >= @weights[j]
      }
    }
  }

  // There is a range whenever some year is possible.
  claim result.is_empty() == every weight in @weights { weight == 0 }

  // Of two years that tie, the younger is never taken without the older.
  claim every older in 0..@weights.size {
    every younger in 0..older {
      if @weights[younger] == @weights[older] and is_in(result, @youngest + younger) {
        is_in(result, @youngest + older)
      }
    }
  }

  // An impossible year is never offered, and ranges are only separate if a year lies between them.
  claim every i in 0..@weights.size {
    if is_in(result, @youngest + i) { @weights[i] > 0 }
  }

  claim every k in 1..result.size { result[k - 1].oldest + 1 < result[k].youngest }

  join_neighbors(self, choose(@weights, level))
}

// The weight of the least probable year in these ranges.
pub fn Odds.lowest_in(self, ranges: [Range]) -> Int {
  lows = ranges.filter_map(
    range => @weights[range.youngest - @youngest..range.oldest - @youngest + 1].min()
  )
  lows.min() else panic("there are no ranges")
}

// The weight of the chosen years among the first `count`.
spec fn chosen_weight(weights: [Weight], is_chosen: [Bool], count: Int) -> Int {
  range_list(0, count).sum(i => weight_if_chosen(weights, is_chosen, i))
}

spec fn weight_if_chosen(weights: [Weight], is_chosen: [Bool], i: Int) -> Int {
  if is_chosen.get(i) == true { weights.get(i) else 0 } else { 0 }
}

// Returns every position in `weights`. Of two years that tie, the older comes first.
fn most_probable_first(weights: [Weight]) -> List<Int> {
  claim every i in result { 0 <= i < weights.size }
  claim every i in 0..weights.size { result.has(i) }
  claim result.sum(i => weights[i]) == weights.sum()
  claim every later in 0..result.size {
    every earlier in 0..later {
      (first, second) = (result[earlier], result[later])
      weights[first] > weights[second] or (weights[first] == weights[second] and first > second)
    }
  }

  var order = List<Int>()
  for i in 0..weights.size {
    invariant order.size == i and every k in 0..i { order[k] == k }

    order.push(i)
  }

  order.sort_by(i => (-weights[i], -i))
  order
}

// Marks years from the most probable downward, until they cover the level.
fn choose(weights: [Weight], level: Level) -> List<Bool> {
  claim result.size == weights.size
  spec chosen = chosen_weight(weights, result, weights.size)
  claim chosen * 1000 >= level * weights.sum()
  claim every i in 0..weights.size {
    if result[i] { (chosen - weights[i]) * 1000 < level * weights.sum() }
  }

  claim every i in 0..weights.size {
    every j in 0..weights.size {
      if result[i] and not result[j] { weights[i] >= weights[j] }
    }
  }

  claim every older in 0..weights.size {
    every younger in 0..older {
      if weights[younger] == weights[older] and result[younger] { result[older] }
    }
  }

  wanted = level * weights.sum()
  order = most_probable_first(weights)
  var is_chosen = List.filled(weights.size, false), covered = 0
  for rank, next in order {
    invariant every k in 0..order.size { is_chosen[order[k]] == (k < rank) }
    invariant covered == order[..rank].sum(i => weights[i])
    invariant covered == chosen_weight(weights, is_chosen, weights.size)

    // Each year was needed when it was taken, and no earlier year is lighter than the latest.
    invariant every k in 0..rank { (covered - weights[order[k]]) * 1000 < wanted }

    if covered * 1000 >= wanted { break }

    spec before = is_chosen
    is_chosen[next] = true
    covered += weights[next]
    proof sum_differs_at(
      range_list(0, weights.size),
      next,
      i => weight_if_chosen(weights, before, i),
      i => weight_if_chosen(weights, is_chosen, i),
    )
  }

  is_chosen
}

// Makes a range of each unbroken run of chosen years.
fn join_neighbors(odds: Odds, is_chosen: [Bool]) -> List<Range> {
  require is_chosen.size == odds.weights.size
  claim every i in 0..is_chosen.size { is_in(result, odds.youngest + i) == is_chosen[i] }
  claim result.sum(range => range.weight) == chosen_weight(odds.weights, is_chosen, is_chosen.size)
  claim every range in result { is_weighed_right(odds, range) }
  claim every k in 1..result.size { result[k - 1].oldest + 1 < result[k].youngest }

  var ranges = List<Range>()
  for i, weight in odds.weights {
    invariant every range in ranges {
      is_weighed_right(odds, range) and range.oldest < odds.youngest + i
    }

    if is_chosen[i] { add_year(edit ranges, odds.youngest + i, weight) }
  }

  ranges
}

fn add_year(edit ranges: List<Range>, year: Int, weight: Weight) {
  if ranges.last() is some(last) and last.oldest == year - 1 {
    ranges[ranges.size - 1] = Range { ..last, oldest: year, weight: last.weight + weight }
  } else {
    ranges.push(Range { youngest: year, oldest: year, weight })
  }
}
