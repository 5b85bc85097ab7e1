// The lemmas that difference.stet's claims need.
part of difference

spec fn weigh_pairs_so_far(first: Odds, second: Odds, sign: Int, count: Int) -> Int {
  range_list(0, count).sum(
    i => meaning.weight_in(first, first.youngest + i)
      * meaning.weigh_years(second, first.youngest + i, sign)
  )
}

spec fn weigh_years_so_far(odds: Odds, year: Int, sign: Int, count: Int) -> Int {
  range_list(0, count).sum(j => {
    other = odds.youngest + j
    if (year - other).clamp(-1, 1) == sign { meaning.weight_in(odds, other) } else { 0 }
  })
}

// The first `count` years are some that are younger than `year`, that year, and some that are
// older.
proof fn years_split(odds: Odds, year: Int, count: Int) {
  require 0 <= count <= odds.weights.size

  spec at = year - odds.youngest
  spec before = odds.weights[..at.clamp(0, count)].sum()
  spec same = if at < count { meaning.weight_in(odds, year) } else { 0 }
  claim weigh_years_so_far(odds, year, 1, count) == before
  claim weigh_years_so_far(odds, year, 0, count) == same
  claim weigh_years_so_far(odds, year, -1, count) == odds.weights[..count].sum() - before - same

  if count > 0 { years_split(odds, year, count - 1) }
}

spec fn Digits.value_at(self, j: Int) -> Int {
  if 0 <= j < @ones.size { 1_000_000 * @millions[j] + 1000 * @thousands[j] + @ones[j] } else { 0 }
}

spec fn products_so_far(first: [Factor], second: Digits, shift: Int, count: Int) -> Int {
  range_list(0, count).sum(i => (first.get(i) else 0) * second.value_at(i - shift))
}

proof fn products_are_pairs(
  first: Odds,
  second: Odds,
  whole: [Factor],
  digits: Digits,
  shift: Int,
) {
  require whole.size == first.weights.size
    and every i, weight in whole { weight == first.weights[i] }
  require every j: Int { digits.value_at(j) == (second.weights.get(j) else 0) }
  claim products_so_far(whole, digits, shift, whole.size)
    == meaning.weigh_gap(first, second, first.youngest - second.youngest + shift)
}
