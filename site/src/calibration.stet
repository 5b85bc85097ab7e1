// Compares measurements with every year of a curve.
import ./curve { Curve, Point }
import ./meaning
import ./ranges { Level, Odds, Range, Weight, is_in, is_weighed_right }
import ./sample { Ring }

part proofs/calibration

// A measured age and its standard deviation, from wood that grew `ring` years before the year
// that is being dated.
pub data Reading { age: F64, error: F64, ring: Ring = 0 }

// The reasons to doubt a date.
pub data Marks {
  // The curve ends while its years are still probable, so the true year may lie beyond it.
  is_cut_off: Bool,
  // The best year doesn't match the readings as well as their errors would lead one to expect.
  is_poor_fit: Bool,
  // This is a timber's date, or one of its samples', and the outermost ring passes AD 1950.
  is_felled_late: Bool = false,
}

pub type Dating {
  pub readonly odds: Odds,
  pub readonly ranges: List<Range>,
  pub readonly best_year: Int,
  // Nothing else here depends on the marks, so linking.stet is free to give a timber its own.
  pub marks: Marks,
  // Each range's percentage needs this, and there may be tens of thousands of them.
  total_weight: Int,
}
  claim @total_weight == @odds.weights.sum()
  // The odds run from the first year that has weight to the last.
  claim @odds.weights.size > 0
    and @odds.weights[0] > 0
    and @odds.weights[@odds.weights.size - 1] > 0
  // The best year is the most probable one, and is never left out of the ranges.
  claim meaning.is_best_year(@odds, @best_year)
  claim is_in(@ranges, @best_year)
  // The ranges are separate and weighed right, and no year outside them is more probable than one
  // inside.
  claim every range in @ranges { is_weighed_right(@odds, range) }
  claim every k in 1..@ranges.size { @ranges[k - 1].oldest + 1 < @ranges[k].youngest }
  claim every i, inside in @odds.weights {
    every j, outside in @odds.weights {
      if is_in(@ranges, @odds.youngest + i) and not is_in(@ranges, @odds.youngest + j) {
        inside >= outside
      }
    }
  }

// The weight of the least probable year that made it into a range.
pub fn Dating.waterline(self) -> Int {
  claim every i, weight in @odds.weights {
    if is_in(@ranges, @odds.youngest + i) { weight >= result }
  }

  claim any i, weight in @odds.weights { is_in(@ranges, @odds.youngest + i) and weight == result }

  @odds.lowest_in(@ranges)
}

// A weight as a percentage of all the probability.
pub fn Dating.percent_of(self, weight: Int) -> F64 { 100.0 * F64(weight) / F64(@total_weight) }

pub fn Dating.year_count(self) -> Int {
  claim result == range_list(0, @odds.weights.size).count(i => is_in(@ranges, @odds.youngest + i))

  proof counts_years(@ranges, @odds.youngest, @odds.weights.size)
  @ranges.sum(range => range.year_count())
}

// How many excluded years are just as probable as one that was included.
pub fn Dating.ties_left_out(self) -> Int {
  claim result == range_list(0, @odds.weights.size)
    .count(i => not is_in(@ranges, @odds.youngest + i) and @odds.weights[i] == @waterline())

  waterline = @waterline()
  @odds.weights.count(weight => weight >= waterline) - @year_count()
}

// Neighboring ranges count as one stretch if a tie alone separates them.
pub fn Dating.stretch_count(self) -> Int {
  // The curve starts another stretch wherever a year between two ranges is less probable than the
  // last year chosen.
  claim result == 1 + range_list(1, @ranges.size).count(k => meaning.is_split_by_curve(self, k))

  // One less probable year is enough, however many others tie.
  claim (result > 1) == any k in 1..@ranges.size { meaning.is_split_by_curve(self, k) }

  // There are fewer stretches than ranges just when every year between some two ranges ties.
  claim (result < @ranges.size) == any k in 1..@ranges.size { meaning.is_split_by_tie(self, k) }

  waterline = @waterline()
  var count = 1
  for k in 1..@ranges.size {
    invariant count <= k and (count < k) == any j in 1..k { meaning.is_split_by_tie(self, j) }

    (from, to) = (@ranges[k - 1].oldest + 1, @ranges[k].youngest)
    if any year in from..to { @odds.weights[year - @odds.youngest] < waterline } { count += 1 }
  }

  count
}

// The included years, and those that tie with one, are an unbroken run.
pub fn Dating.is_best_in_one_stretch(self) -> Bool {
  (weights, waterline) = (@odds.weights, @waterline())
  from = weights.find_where(it => it >= waterline) else panic("no year is included")
  to = weights.find_last_where(it => it >= waterline) else from
  weights[from..to].all(it => it >= waterline)
}

// Probabilities always add up to one, however badly a reading fits. So there has to be an outcome
// with no dates, or a reading far from the curve would get a confident one at the curve's end.
pub type Outcome = dated(Dating) | off_curve | longer_than_curve

pub fn Outcome.dating(self) -> read Dating? {
  if self is :dated(dating) { dating } else { none }
}

// The same answer, with every year moved.
pub fn Outcome.older_by(self, years: Int) -> Outcome {
  :dated(dating) = self else return self
  :dated(Dating {
    ..dating,
    odds: Odds { ..dating.odds, youngest: dating.odds.youngest + years },
    ranges: dating.ranges.map(it => Range {
      ..it,
      youngest: it.youngest + years,
      oldest: it.oldest + years,
    }),
    best_year: dating.best_year + years,
  })
}

// The most probable year gets this weight, and the others are rounded to whole numbers beside it.
pub const peak_weight = 1_000_000_000

// A reading is off the curve if no year comes within four standard deviations of it.
const off_curve_misfit = 16.0

// Dates the year from which the readings' rings are counted. For a timber, that's its outermost
// ring.
pub fn date(curve: Curve, readings: [Reading], level: Level) -> Outcome {
  require not readings.is_empty()

  // There is always a date, unless a reading is off the curve or the rings outspan it.
  spec are_all_near = every reading in readings { meaning.is_near(curve, reading) }
  claim (result is :off_curve) == not are_all_near
  claim (result is :longer_than_curve) == (are_all_near and meaning.outspan(readings, curve))

  // Every year has its own weight, from all the readings, and the ranges follow from those.
  claim if result is :dated(dating) { meaning.are_right_odds(dating.odds, curve, readings) }
  claim if result is :dated(dating) { dating.ranges == dating.odds.ranges(level) }

  // No range has a year that would put one of the rings beyond the curve's end.
  claim if result is :dated(dating) {
    every range in dating.ranges {
      meaning.can_judge(curve, readings, range.youngest)
        and meaning.can_judge(curve, readings, range.oldest)
    }
  }

  // Unless a date is marked as cut off, the year beyond each end of a range was judged too.
  claim if result is :dated(dating) and not dating.marks.is_cut_off {
    every range in dating.ranges {
      meaning.can_judge(curve, readings, range.youngest - 1)
        and meaning.can_judge(curve, readings, range.oldest + 1)
    }
  }

  // Each warning is given just when it's due.
  claim if result is :dated(dating) {
    dating.marks.is_cut_off == meaning.is_cut_off(dating, curve, readings)
  }

  claim if result is :dated(dating) {
    dating.marks.is_poor_fit == meaning.fails_chi_squared(curve, readings, dating.best_year)
  }

  claim if result is :dated(dating) { not dating.marks.is_felled_late }

  if not readings.all(reading => meets(curve, reading)) { return :off_curve }

  // Only the years that put every ring on the curve can be judged.
  rings = readings.map(reading => reading.ring).sorted()
  (youngest, oldest) = (curve.youngest - rings[0], curve.oldest() - rings[rings.size - 1])
  if oldest < youngest { return :longer_than_curve }

  scores = List.filled_by(oldest - youngest + 1, i => log_likelihood(curve, readings, youngest + i))
  weights = weights_of(scores)
  best = weights.find_last_where(it => it == peak_weight) else panic("no year is the best")
  odds = without_empty_ends(youngest, weights)
  ranges = odds.ranges(level)
  proof odds_follow_scores(odds, curve, readings, youngest, scores, weights)
  proof best_year_is_chosen(odds, ranges, youngest + best)
  prove meaning.weight_in(odds, oldest) == weights[weights.size - 1]
  :dated(Dating {
    odds,
    ranges,
    best_year: youngest + best,
    marks: Marks {
      is_cut_off: max(weights[0], weights[weights.size - 1]) > peak_weight / 20
        or ranges.any(range => range.has(youngest) or range.has(oldest)),
      is_poor_fit: fits_poorly(curve, readings, youngest + best),
    },
    total_weight: odds.weights.sum(),
  })
}

// Whether the readings are too far from the curve, by chi-squared, for `year` to be the true one.
fn fits_poorly(curve: Curve, readings: [Reading], year: Int) -> Bool {
  proved require not readings.is_empty() and meaning.can_judge(curve, readings, year)
  claim result == meaning.fails_chi_squared(curve, readings, year)

  misfit = readings.sum(reading => reading.misfit_to(curve.at(year + reading.ring)))
  prove identical(misfit, meaning.chi_squared(curve, readings, year))
  misfit > tolerable_misfit(readings.size)
}

// The 5% points of chi-squared, for up to twelve readings. Choosing the year uses up one degree of
// freedom.
table tolerable_misfit(reading_count: Int) -> F64 {
  1..=2 => 3.84
  3     => 5.99
  4     => 7.81
  5     => 9.49
  6     => 11.07
  7     => 12.59
  8     => 14.07
  9     => 15.51
  10    => 16.92
  11    => 18.31
  else  => 19.68
}

fn meets(curve: Curve, reading: Reading) -> Bool {
  claim result == meaning.is_near(curve, reading)

  for year in curve.youngest..=curve.oldest() {
    if reading.misfit_to(curve.at(year)) <= off_curve_misfit { return true }
  }

  false
}

// The laboratory and the curve are both uncertain, and independently so.
fn Reading.variance_with(self, point: Point) -> F64 { @error * @error + point.error * point.error }

fn Reading.misfit_to(self, point: Point) -> F64 {
  (@age - point.age) * (@age - point.age) / @variance_with(point)
}

// Logarithms keep a product of small normal densities from rounding to zero.
fn log_likelihood(curve: Curve, readings: [Reading], year: Int) -> F64 {
  proved require meaning.can_judge(curve, readings, year)
  claim identical(result, meaning.score(curve, readings, year))

  readings.sum(reading => {
    point = curve.at(year + reading.ring)
    -0.5 * (reading.misfit_to(point) + reading.variance_with(point).ln())
  })
}

fn weights_of(scores: [F64]) -> List<Weight> {
  claim result.size == scores.size
  claim every i, score in scores {
    result[i] == meaning.rounded_weight(score - (scores.max() else 0.0))
  }

  best = scores.max() else 0.0
  scores.map(
    score => (F64(peak_weight) * (score - best).exp()).round().to_int_clamped(0, peak_weight)
  )
}

// Most of a long curve has no weight, and needn't be sorted or drawn.
fn without_empty_ends(youngest: Int, weights: [Weight]) -> Odds {
  claim has_weights(result, youngest, weights)
  claim result.weights.size > 0
    and result.weights[0] > 0
    and result.weights[result.weights.size - 1] > 0

  from = weights.find_where(it => it > 0) else panic("no year has weight")
  to = weights.find_last_where(it => it > 0) else from
  Odds { youngest: youngest + from, weights: weights[from..to + 1] }
}
