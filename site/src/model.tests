// A slow, plain model of calibration, written from README.md. It shares no code with the page, so
// that one slip can't change both.
import random
import ./calibration { Dating }
import ./curve { Knot, Point }
import ./difference { Order }
import ./ranges { Odds }
import ./sample { Letter, Sample }

// The curve at one year, or none beyond its ends.
pub fn point_on(knots: [Knot], year: Int) -> Point? {
  for i in 1..knots.size {
    (young, older) = (knots[i - 1], knots[i])
    if not (young.year <= year <= older.year) { continue }
    (a, b) = (F64(older.year - year), F64(year - young.year))
    return Point {
      age: (a * young.age + b * older.age) / (a + b),
      error: (a * young.error + b * older.error) / (a + b),
    }
  }

  none
}

// The product of the samples' normal densities, if the outermost ring grew in `year`.
fn likelihood(knots: [Knot], samples: [Sample], year: Int) -> F64 {
  var product = 1.0
  for sample in samples {
    point = point_on(knots, year + sample.ring) else return 0.0
    sigma = F64(sample.error).hypot(point.error)
    product *= (-((F64(sample.age) - point.age) / sigma).powi(2) / 2.0).exp() / sigma
  }

  product
}

// Lists the years whose weight isn't the model's, rounded. It looks past both ends of the curve.
pub fn wrong_years(dating: Dating, knots: [Knot], samples: [Sample]) -> List<Int> {
  first = knots[0].year - 2 * timber_rings
  years = List.filled_by(knots[knots.size - 1].year + timber_rings - first, i => first + i)
  best = years.map(year => likelihood(knots, samples, year)).max() else panic("there are no years")
  years.filter(year => {
    weight = dating.odds.weights.get(year - dating.odds.youngest) else 0
    not ((F64(weight) - 1e9 * likelihood(knots, samples, year) / best).abs() < 0.51)
  })
}

// Counts a date's stretches, and says whether a tie alone separates any two neighboring ranges. The
// curve separates them if any year between is less probable than the last year chosen.
pub fn splits(dating: Dating) -> (Int, Bool) {
  (first, weights) = (dating.odds.youngest, dating.odds.weights)
  places = List.filled_by(weights.size, i => i)
  chosen = places.filter(i => dating.ranges.any(it => it.youngest <= first + i <= it.oldest))
  last = chosen.map(i => weights[i]).min() else panic("no year is chosen")
  var stretches = 1, has_tie = false
  for k in 1..chosen.size {
    between = weights[chosen[k - 1] + 1..chosen[k]]
    if between.any(it => it < last) { stretches += 1 }
    if not between.is_empty() and between.all(it => it == last) { has_tie = true }
  }

  (stretches, has_tie)
}

const timber_rings = 100

// Invents a wiggly curve with uneven knots, and linked samples that lie within three standard
// deviations of it. Their rings are in no order, may repeat, and needn't start at 0.
pub fn invent(seed: u64, sample_count: Int) -> (List<Knot>, List<Sample>) {
  var rng = random.new(seed), knots = List<Knot>(), year = 1000
  for _ in 0..6 {
    knots.push(Knot { year, age: F64(year + rng.below(160) - 80), error: F64(rng.below(40)) })
    year += 20 + rng.below(60)
  }

  outermost = 1000 + rng.below(knots[5].year - 1000 - timber_rings + 1)
  var samples = List<Sample>()
  for letter in Letter.all[..sample_count] {
    (ring, error) = (rng.below(timber_rings), 1 + rng.below(60))
    point = point_on(knots, outermost + ring) else panic("the ring is off the curve")
    age = point.age + F64(error).hypot(point.error) * (6.0 * rng.float() - 3.0)
    samples.push(Sample { letter, age: age.round().to_int_clamped(), error, ring, is_linked: true })
  }

  (knots, samples)
}

// The chance that chi-squared is over `limit`, found by adding up the density of its square root.
pub fn chance_of_exceeding(limit: F64, freedom: Int) -> F64 {
  area_beyond(limit.sqrt(), freedom) / area_beyond(0.0, freedom)
}

fn area_beyond(from: F64, freedom: Int) -> F64 {
  roots = List.filled_by(1000, i => from + (F64(i) + 0.5) / 100.0)
  roots.sum(root => root.powi(freedom - 1) * (-root * root / 2.0).exp())
}

pub fn chi_squared(knots: [Knot], samples: [Sample], year: Int) -> F64 {
  samples.sum(sample => {
    point = point_on(knots, year + sample.ring) else panic("the ring is off the curve")
    ((F64(sample.age) - point.age) / F64(sample.error).hypot(point.error)).powi(2)
  })
}

// The weight of each number of years by which the first date may be older, from every pair of
// years.
pub fn gap_weights(first: Odds, second: Odds) -> Map<Int, i128> {
  var found = Map<Int, i128>()
  for i, mine in first.weights {
    for j, theirs in second.weights {
      found.get_or_insert(first.youngest + i - (second.youngest + j), 0) += i128(mine) * theirs
    }
  }

  found
}

pub fn order(gaps: Map<Int, i128>) -> Order {
  var tally = Order { older: 0, same: 0, younger: 0 }
  for gap, weight in gaps {
    if gap > 0 { tally.older += weight }
    if gap == 0 { tally.same += weight }
    if gap < 0 { tally.younger += weight }
  }

  tally
}

// Takes the most probable gap that is left until `tenths` of a percent are covered. A tie goes to
// the gap that makes the choice that is higher in the menus older.
pub fn chosen_gaps(gaps: Map<Int, i128>, tenths: Int, is_first_higher: Bool = true) -> List<Int> {
  total = order(gaps).total()
  var chosen = List<Int>(), covered: i128 = 0
  for gap in gaps.keys().sorted_by(it => (-gaps[it], if is_first_higher { -it } else { it })) {
    if covered * 1000 >= total * tenths { break }
    chosen.push(gap)
    covered += gaps[gap]
  }

  chosen.sorted()
}

// Rounds the number that is written for a year. With BC / AD, 500 BC is -500 here, and AD 500
// is 500.
fn round_year(year: Int, step: Int, is_bp: Bool, is_older_end: Bool) -> Int {
  if is_bp {
    return step * if is_older_end { year.ceil_div(step) } else { year.floor_div(step) }
  }

  shown = if year >= 1950 { 1949 - year } else { 1950 - year }
  if shown.abs() == 1 { return year }
  var round = step * if is_older_end { shown.floor_div(step) } else { shown.ceil_div(step) }
  if round == 0 { round = shown.clamp(-1, 1) }
  if round < 0 { 1949 - round } else { 1950 - round }
}

// Rounds the dates of one timber, or one date alone, and then takes back each end that breaks a
// rule. A date is its ranges' ends, from the youngest. The first date needn't be on the curve.
pub fn round_dates(dates: [List<Int>], step: Int, is_bp: Bool, knots: [Knot]) -> List<List<Int>> {
  (first_year, last_year) = (knots[0].year, knots[knots.size - 1].year)
  var moves = List<Int>()
  for i in 0..dates[0].size {
    wanted = dates.map(ends => round_year(ends[i], step, is_bp, i % 2 == 1) - ends[i])
    is_spaced = wanted.min() == wanted.max()
    is_on_curve = dates[1..].all(ends => first_year <= ends[i] + wanted[0] <= last_year)
    moves.push(if is_spaced and is_on_curve { wanted[0] } else { 0 })
  }

  for i in 2..moves.size by 2 {
    years_between = (dates[0][i] + moves[i]) - (dates[0][i - 1] + moves[i - 1]) - 1
    if years_between < 1 { (moves[i - 1], moves[i]) = (0, 0) }
  }

  dates.map(ends => List.filled_by(ends.size, i => ends[i] + moves[i]))
}
