// What a date means, for the claims about dating, linking, comparing and rounding, in that order.
// Nothing here is built. Of the page's code it calls only simple lookups, and three functions that
// have claims of their own: `calibration.date`, `Odds.ranges` and `difference.gaps`. Keep it apart
// from the code that it judges, so that one slip can't change both.
import ./calibration { Dating, Outcome, Reading }
import ./comparison { Comparison, Gap }
import ./curve { Curve, Point }
import ./difference { GapOdds }
import ./linking { Finding, Findings }
import ./ranges { Level, Odds, Range, is_in }
import ./rounding { Scale }
import ./sample { Ring, Sample }
import ./timber { Timber }

// How many standard deviations a reading is from a point of the curve, squared.
pub spec fn squared_miss(reading: Reading, point: Point) -> F64 {
  (reading.age - point.age) * (reading.age - point.age) / variance(reading, point)
}

pub spec fn variance(reading: Reading, point: Point) -> F64 {
  reading.error * reading.error + point.error * point.error
}

// Some year of the curve is within four standard deviations.
pub spec fn is_near(curve: Curve, reading: Reading) -> Bool {
  any year in curve.youngest..=curve.oldest() { squared_miss(reading, curve.at(year)) <= 16.0 }
}

// Two of the readings are more rings apart than the curve's ends are years apart.
pub spec fn outspan(readings: [Reading], curve: Curve) -> Bool {
  any inner in readings {
    any outer in readings { inner.ring - outer.ring > curve.oldest() - curve.youngest }
  }
}

// If the rings are counted from `year`, all of them lie on the curve.
pub spec fn can_judge(curve: Curve, readings: [Reading], year: Int) -> Bool {
  every reading in readings { curve.youngest <= year + reading.ring <= curve.oldest() }
}

// The logarithm of the product of the readings' normal densities, less a constant.
pub spec fn score(curve: Curve, readings: [Reading], year: Int) -> F64 {
  require can_judge(curve, readings, year)

  readings.sum(reading => {
    point = curve.at(year + reading.ring)
    -0.5 * (squared_miss(reading, point) + variance(reading, point).ln())
  })
}

pub spec fn weight_in(odds: Odds, year: Int) -> Int {
  odds.weights.get(year - odds.youngest) else 0
}

// The weight of a year whose score differs from the best by `gap`.
pub spec fn rounded_weight(gap: F64) -> Int {
  (1e9 * gap.exp()).round().to_int_clamped(0, 1_000_000_000)
}

pub spec fn is_likeliest(curve: Curve, readings: [Reading], best: Int) -> Bool {
  can_judge(curve, readings, best) and every year: Int {
    if can_judge(curve, readings, year) {
      not score(curve, readings, year) > score(curve, readings, best)
    }
  }
}

// Every year has the weight of its own score beside `best`'s, or none if it can't be judged.
pub spec fn is_weighed_beside(odds: Odds, curve: Curve, readings: [Reading], best: Int) -> Bool {
  every year: Int {
    weight_in(odds, year)
      == if can_judge(curve, readings, year) {
        rounded_weight(score(curve, readings, year) - score(curve, readings, best))
      } else {
        0
      }
  }
}

// The years are weighed beside one that has the top score.
pub spec fn are_right_odds(odds: Odds, curve: Curve, readings: [Reading]) -> Bool {
  any best: Int {
    is_likeliest(curve, readings, best) and is_weighed_beside(odds, curve, readings, best)
  }
}

// No year is more probable than `best`, and no older year is as probable.
pub spec fn is_best_year(odds: Odds, best: Int) -> Bool {
  weight_in(odds, best) == 1_000_000_000 and every i, weight in odds.weights {
    weight < weight_in(odds, best)
      or (weight == weight_in(odds, best) and odds.youngest + i <= best)
  }
}

// The first or the last year that can be judged is in a range, or is over a twentieth as likely as
// the best.
pub spec fn is_cut_off(dating: Dating, curve: Curve, readings: [Reading]) -> Bool {
  any year: Int {
    can_judge(curve, readings, year)
      and not (can_judge(curve, readings, year - 1) and can_judge(curve, readings, year + 1))
      and (is_in(dating.ranges, year)
        or 20 * weight_in(dating.odds, year) > weight_in(dating.odds, dating.best_year))
  }
}

// Some year between range `k` and the one before is less probable than every year that was chosen.
pub spec fn is_split_by_curve(dating: Dating, k: Int) -> Bool {
  require 1 <= k < dating.ranges.size

  any year in dating.ranges[k - 1].oldest + 1..dating.ranges[k].youngest {
    every i, inside in dating.odds.weights {
      if is_in(dating.ranges, dating.odds.youngest + i) { weight_in(dating.odds, year) < inside }
    }
  }
}

// Every year between range `k` and the one before is just as probable as one that was chosen.
pub spec fn is_split_by_tie(dating: Dating, k: Int) -> Bool {
  require 1 <= k < dating.ranges.size

  every year in dating.ranges[k - 1].oldest + 1..dating.ranges[k].youngest {
    any i, inside in dating.odds.weights {
      is_in(dating.ranges, dating.odds.youngest + i) and weight_in(dating.odds, year) == inside
    }
  }
}

// The 5% points of chi-squared, for one to eleven degrees of freedom.
const five_percent_points: List<F64> = [
  3.84, 5.99, 7.81, 9.49, 11.07, 12.59, 14.07, 15.51, 16.92, 18.31, 19.68,
]

pub spec fn fails_chi_squared(curve: Curve, readings: [Reading], year: Int) -> Bool {
  freedom = (readings.size - 1).clamp(1, 11)
  chi_squared(curve, readings, year) > five_percent_points[freedom - 1]
}

pub spec fn chi_squared(curve: Curve, readings: [Reading], year: Int) -> F64 {
  readings.sum(reading => squared_miss(reading, curve.at(year + reading.ring)))
}

pub spec fn measured(sample: Sample, ring: Ring) -> Reading {
  Reading { age: F64(sample.age), error: F64(sample.error), ring }
}

pub spec fn readings_in(timber: Timber, samples: [Sample]) -> [Reading] {
  samples.filter(it => it.is_linked and it.timber == timber).map(it => measured(it, it.ring))
}

// This is none for a timber with no linked sample, and otherwise the date of just those samples.
pub spec fn is_timbers_date(
  found: Outcome?,
  curve: Curve,
  samples: [Sample],
  timber: Timber,
  level: Level,
) -> Bool {
  own = readings_in(timber, samples)
  outer = found else return own.is_empty()
  not own.is_empty() and has_same_fit(outer, calibration.date(curve, own, level))
}

// The two are the same, apart from the marks that a timber may add.
spec fn has_same_fit(first: Outcome, second: Outcome) -> Bool {
  (:dated(a), :dated(b)) = (first, second) else return first == second
  identical(a.odds, b.odds)
    and identical(a.ranges, b.ranges)
    and a.best_year == b.best_year
    and a.marks.is_poor_fit == b.marks.is_poor_fit
}

pub spec fn ranges_of(outcome: Outcome) -> [Range] {
  :dated(dating) = outcome else return []
  dating.ranges
}

// The ranges of the wood that is `ring` years older lie on the curve.
pub spec fn is_on(curve: Curve, ranges: [Range], ring: Int) -> Bool {
  every range in ranges {
    curve.youngest <= range.youngest + ring and range.oldest + ring <= curve.oldest()
  }
}

// A date is marked as cut off, or else none of those ranges reaches an end of the curve.
pub spec fn is_marked_at_ends(curve: Curve, outcome: Outcome, ring: Int) -> Bool {
  is_marked_cut_off(outcome) or every range in ranges_of(outcome) {
    curve.youngest < range.youngest + ring and range.oldest + ring < curve.oldest()
  }
}

// AD 1950 is the year 0, and later years are negative.
pub spec fn passes_1950(outcome: Outcome) -> Bool {
  any range in ranges_of(outcome) {
    any year in range.youngest..=range.oldest { year < 0 }
  }
}

pub spec fn is_marked_cut_off(outcome: Outcome) -> Bool {
  outcome is :dated(dating) and dating.marks.is_cut_off
}

pub spec fn is_marked_late(outcome: Outcome) -> Bool {
  outcome is :dated(dating) and dating.marks.is_felled_late
}

pub spec fn is_chosen_at(outcome: Outcome, level: Level) -> Bool {
  :dated(dating) = outcome else return true
  dating.ranges == dating.odds.ranges(level)
}

// Every year's weight, both ends of every range and the best year are all `years` older, and the
// marks are the same.
pub spec fn is_older_by(older: Outcome, younger: Outcome, years: Int) -> Bool {
  (:dated(a), :dated(b)) = (older, younger) else return older == younger
  a.best_year == b.best_year + years
    and a.marks == b.marks
    and a.odds.youngest == b.odds.youngest + years
    and a.odds.weights == b.odds.weights
    and a.ranges.size == b.ranges.size
    and every k in 0..a.ranges.size {
      a.ranges[k].youngest == b.ranges[k].youngest + years
        and a.ranges[k].oldest == b.ranges[k].oldest + years
        and a.ranges[k].weight == b.ranges[k].weight
    }
}

pub spec fn weight_of_gap(odds: GapOdds, gap: Int) -> Int {
  odds.weights.get(gap - odds.least) else 0
}

// The weight of the pairs of years in which the first date is older by `gap`.
pub spec fn weigh_gap(first: Odds, second: Odds, gap: Int) -> Int {
  range_list(0, first.weights.size)
    .sum(i => weight_in(first, first.youngest + i) * weight_in(second, first.youngest + i - gap))
}

// The weight of the pairs of years in which the first date is older (1), the same (0) or younger
// (-1).
pub spec fn weigh_pairs(first: Odds, second: Odds, sign: Int) -> Int {
  range_list(0, first.weights.size)
    .sum(i => weight_in(first, first.youngest + i) * weigh_years(second, first.youngest + i, sign))
}

// The weight of the years that `year` is older than (1), the same as (0) or younger than (-1).
pub spec fn weigh_years(odds: Odds, year: Int, sign: Int) -> Int {
  range_list(0, odds.weights.size).sum(j => {
    other = odds.youngest + j
    if (year - other).clamp(-1, 1) == sign { weight_in(odds, other) } else { 0 }
  })
}

pub spec fn is_certain(found: Comparison, years: Int) -> Bool {
  gap = found.gap else return false
  [range] = gap.ranges else return false
  total = found.order.older + found.order.same + found.order.younger
  (range.least, range.most) == (years, years)
    and gap.odds.least == years
    and gap.odds.weights.size == 1
    and range.weight == gap.odds.weights[0] > 0
    and total > 0
    and found.order.older == (if years > 0 { total } else { 0 })
    and found.order.younger == (if years < 0 { total } else { 0 })
}

pub spec fn is_independent(found: Comparison, first: Odds, second: Odds, level: Level) -> Bool {
  is_short = first.weights.size <= 5000 and second.weights.size <= 5000
  found.order.older == weigh_pairs(first, second, 1)
    and found.order.same == weigh_pairs(first, second, 0)
    and found.order.younger == weigh_pairs(first, second, -1)
    and match found.gap {
      none => not is_short
      some(gap) => is_short
        and identical(gap.odds, difference.gaps(first, second))
        and is_chosen_as_years(gap, level)
    }
}

// The gap has the ranges that years with the same numbers and weights would have.
spec fn is_chosen_as_years(gap: Gap, level: Level) -> Bool {
  years = Odds { youngest: gap.odds.least, weights: gap.odds.weights }.ranges(level)
  gap.ranges.size == years.size and every k, range in gap.ranges {
    (range.least, range.most, range.weight) == (years[k].youngest, years[k].oldest, years[k].weight)
  }
}

pub spec fn are_mirrored(a: Comparison, b: Comparison) -> Bool {
  (a.order.older, a.order.same, a.order.younger) == (b.order.younger, b.order.same, b.order.older)
    and match (a.gap, b.gap) {
      (some(ours), some(theirs)) => are_opposite(ours, theirs)
      (none, none) => true
      else => false
    }
}

spec fn are_opposite(a: Gap, b: Gap) -> Bool {
  if a.ranges.size != b.ranges.size or a.odds.weights.size != b.odds.weights.size { return false }
  have_same_ranges = every k, range in a.ranges {
    other = b.ranges[b.ranges.size - 1 - k]
    range.least + other.most == 0 and range.most + other.least == 0 and range.weight == other.weight
  }

  have_same_ranges and every i, weight in a.odds.weights {
    j = b.odds.weights.size - 1 - i
    a.odds.least + i + b.odds.least + j == 0 and weight == b.odds.weights[j]
  }
}

pub spec fn step_of(scale: Scale) -> Int {
  match scale.rounding {
    :exact => 1
    :five => 5
    :ten => 10
  }
}

// The number that is shown is a multiple of the step, or is that of 1 BC or AD 1.
pub spec fn is_round(scale: Scale, year: Int) -> Bool {
  shown = if scale.notation == :before_present {
    year
  } else if year >= 1950 {
    year - 1949
  } else {
    1950 - year
  }

  is_multiple = match scale.rounding {
    :exact => true
    :five => shown % 5 == 0
    :ten => shown % 10 == 0
  }

  is_multiple or (scale.notation == :bc_ad and shown == 1)
}

// Going from `year` to `rounded`, that is the first round year.
pub spec fn is_first_round(scale: Scale, year: Int, rounded: Int) -> Bool {
  is_round(scale, rounded) and every passed in min(year, rounded)..=max(year, rounded) {
    passed == rounded or not is_round(scale, passed)
  }
}

// Each range holds its exact one and has its weight, and each end stays or goes to the first round
// year, which is less than a step away.
pub spec fn is_widened(scale: Scale, exact: [Range], rounded: [Range]) -> Bool {
  rounded.size == exact.size and every k, range in rounded {
    range.weight == exact[k].weight
      and 0 <= range.oldest - exact[k].oldest < step_of(scale)
      and 0 <= exact[k].youngest - range.youngest < step_of(scale)
      and (range.oldest == exact[k].oldest or is_first_round(scale, exact[k].oldest, range.oldest))
      and (range.youngest == exact[k].youngest
        or is_first_round(scale, exact[k].youngest, range.youngest))
  }
}

pub spec fn are_apart(ranges: [Range]) -> Bool {
  every k in 1..ranges.size { ranges[k - 1].oldest + 1 < ranges[k].youngest }
}

pub spec fn is_fair(scale: Scale, outcome: Outcome, rounded: [Range]) -> Bool {
  :dated(dating) = outcome else return rounded.is_empty()
  is_widened(scale, dating.ranges, rounded) and are_apart(rounded)
}

// No end that has moved puts a ring that is `ring` years older off the curve.
pub spec fn moves_within(curve: Curve, outcome: Outcome, rounded: [Range], ring: Int) -> Bool {
  :dated(dating) = outcome else return true
  rounded.size == dating.ranges.size and every k, range in rounded {
    (range.youngest == dating.ranges[k].youngest or curve.youngest <= range.youngest + ring)
      and (range.oldest == dating.ranges[k].oldest or range.oldest + ring <= curve.oldest())
  }
}

// The finding is one of these, and has its timber's date if it's linked.
pub spec fn belongs(finding: Finding, findings: Findings) -> Bool {
  if not finding.sample.is_linked { return identical(finding.outcome, finding.alone) }
  (any it in findings.samples { it.sample == finding.sample })
    and findings.outermost_ring(finding.sample.timber) is some(outer)
    and is_older_by(finding.outcome, outer, finding.sample.ring)
}
