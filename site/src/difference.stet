// The difference between two independent dates. A pair of years, one from each, weighs the product
// of their weights. The sums are exact, so that gaps which are equally probable really do tie.
import ./calibration { peak_weight }
import ./meaning
import ./ranges { Level, Odds, Range, Weight }

part proofs/difference

// The weights of the pairs in which the first date's year is older, the same and younger.
pub data Order { older: i128, same: i128, younger: i128 }

pub fn Order.total(self) -> i128 { @older + @same + @younger }

pub fn order(first: Odds, second: Odds) -> Order {
  // Every pair of years is counted, and on the side where it belongs.
  claim result.older == meaning.weigh_pairs(first, second, 1)
  claim result.same == meaning.weigh_pairs(first, second, 0)
  claim result.younger == meaning.weigh_pairs(first, second, -1)

  total = second.weights.sum()
  offset = first.youngest - second.youngest

  // This is the weight of the second date's years that are younger than the first's current one.
  var passed = second.weights[..offset.clamp(0, second.weights.size)].sum()
  var found = Order { older: 0, same: 0, younger: 0 }
  for i, weight in first.weights {
    invariant passed == second.weights[..(offset + i).clamp(0, second.weights.size)].sum()
    invariant found.older == weigh_pairs_so_far(first, second, 1, i)
    invariant found.same == weigh_pairs_so_far(first, second, 0, i)
    invariant found.younger == weigh_pairs_so_far(first, second, -1, i)

    proof years_split(second, first.youngest + i, second.weights.size)
    same = second.weights.get(offset + i) else 0
    found.older += i128(weight) * passed
    found.same += i128(weight) * same
    found.younger += i128(weight) * (total - passed - same)
    passed += same
  }

  found
}

// The work grows with the product of the two dates' lengths.
pub const max_years = 5000

// A gap is a number of years by which the first date is older, and may be negative. `weights[i]`
// belongs to the gap `least + i`.
pub data GapOdds { least: Int, weights: List<Weight> }

// A run of gaps, with both ends included, and the sum of their weights.
pub data GapRange { least: Int, most: Int, weight: Int }

// Gaps are chosen and drawn by the code for years, to which a greater gap is an older year.
pub fn GapOdds.as_years(self) -> Odds { Odds { youngest: @least, weights: @weights } }

pub fn GapRange.as_years(self) -> Range {
  Range { youngest: @least, oldest: @most, weight: @weight }
}

// Returns the ranges from the least gap to the greatest.
pub fn GapOdds.ranges(self, level: Level) -> List<GapRange> {
  @as_years()
    .ranges(level)
    .map(it => GapRange { least: it.youngest, most: it.oldest, weight: it.weight })
}

pub fn gaps(first: Odds, second: Odds) -> GapOdds {
  require 1 <= first.weights.size <= max_years and 1 <= second.weights.size <= max_years

  // Each gap has the weight of just its own pairs, in whole units.
  claim every gap: Int {
    meaning.weight_of_gap(result, gap)
      == meaning.weigh_gap(first, second, gap) / unit_for(first, second)
  }

  unit = unit_for(first, second)
  (whole, digits) = (first.weights.map(it => Factor(it)), Digits.of(second.weights))
  last = second.weights.size - 1
  prove every shift: Int {
    products_so_far(whole, digits, shift, whole.size)
      == meaning.weigh_gap(first, second, first.youngest - second.youngest + shift)
  } by {
    products_are_pairs(first, second, whole, digits, shift)
  }

  GapOdds {
    least: first.youngest - second.youngest - last,
    weights: List.filled_by(whole.size + last, k => Int(overlap(whole, digits, k - last) / unit)),
  }
}

// Ranges are chosen in 64 bits, so the gaps' weights lose any digits beyond the total's first 15.
fn unit_for(first: Odds, second: Odds) -> i128 {
  spec all_pairs = first.weights.sum() * second.weights.sum()
  claim result >= 1 and all_pairs / result < 1_000_000_000_000_000
  claim result == 1 or all_pairs / result >= 100_000_000_000_000

  total = i128(first.weights.sum()) * second.weights.sum()
  var unit: i128 = 1
  while total / unit >= 1_000_000_000_000_000 { unit *= 10 }
  unit
}

// A browser's whole numbers are only quick below 2^53. So one date's weights are split into three
// digits in base 1000, and 5,000 of the other's, each times a digit, stay below that.
type Factor = Int where 0 <= it <= peak_weight
type Digit = Int where 0 <= it <= 1000
type Subtotal = Int where 0 <= it <= max_years * peak_weight * 1000

data Digits { ones: List<Digit>, thousands: List<Digit>, millions: List<Digit> }
  where ones.size == thousands.size == millions.size

fn Digits.of(weights: [Weight]) -> Digits {
  claim result.ones.size == weights.size
  claim every j: Int { result.value_at(j) == (weights.get(j) else 0) }

  Digits {
    ones: weights.map(it => it % 1000),
    thousands: weights.map(it => it / 1000 % 1000),
    millions: weights.map(it => it / 1_000_000),
  }
}

// Adds up the products of the first date's year `i` and the second's year `i - shift`.
fn overlap(first: [Factor], second: Digits, shift: Int) -> i128 {
  require first.size <= max_years and second.ones.size <= max_years
  require -max_years < shift < max_years
  claim result == products_so_far(first, second, shift, first.size)

  var ones: Subtotal = 0, thousands: Subtotal = 0, millions: Subtotal = 0
  for i in max(0, shift)..min(first.size, second.ones.size + shift) {
    invariant 1_000_000 * millions + 1000 * thousands + ones
      == products_so_far(first, second, shift, i)

    ones += first[i] * second.ones[i - shift]
    thousands += first[i] * second.thousands[i - shift]
    millions += first[i] * second.millions[i - shift]
  }

  i128(millions) * 1_000_000 + i128(thousands) * 1000 + ones
}
