// What a date means, for the claims in calibration.stet, linking.stet, difference.stet and
// rounding.stet. Nothing here is built, and of the page's code it calls only the curve's `at` and
// `oldest`. Keep it apart from the code that it judges, so that one slip can't change both.
import ./calibration { Dating, Reading }
import ./curve { Curve, Point }
import ./ranges { Odds, Range, is_in }
import ./rounding { Scale }

// How many standard deviations a reading is from a point of the curve, squared.
pub spec fn squared_miss(reading: Reading, point: Point) -> F64 {
  (reading.age - point.age) * (reading.age - point.age) / variance(reading, point)
}

pub spec fn variance(reading: Reading, point: Point) -> F64 {
  reading.error * reading.error + point.error * point.error
}

// Some year of the curve is within four standard deviations.
pub spec fn is_near(curve: Curve, reading: Reading) -> Bool {
  any year in curve.youngest..=curve.oldest() { squared_miss(reading, curve.at(year)) <= 16.0 }
}

// Two of the readings are more rings apart than the curve's ends are years apart.
pub spec fn outspan(readings: [Reading], curve: Curve) -> Bool {
  any inner in readings {
    any outer in readings { inner.ring - outer.ring > curve.oldest() - curve.youngest }
  }
}

// If the rings are counted from `year`, all of them lie on the curve.
pub spec fn can_judge(curve: Curve, readings: [Reading], year: Int) -> Bool {
  every reading in readings { curve.youngest <= year + reading.ring <= curve.oldest() }
}

// The logarithm of the product of the readings' normal densities, less a constant.
pub spec fn score(curve: Curve, readings: [Reading], year: Int) -> F64 {
  require can_judge(curve, readings, year)

  readings.sum(reading => {
    point = curve.at(year + reading.ring)
    -0.5 * (squared_miss(reading, point) + variance(reading, point).ln())
  })
}

pub spec fn weight_in(odds: Odds, year: Int) -> Int {
  odds.weights.get(year - odds.youngest) else 0
}

// The weight of a year whose score differs from the best by `gap`.
pub spec fn rounded_weight(gap: F64) -> Int {
  (1e9 * gap.exp()).round().to_int_clamped(0, 1_000_000_000)
}

pub spec fn is_likeliest(curve: Curve, readings: [Reading], best: Int) -> Bool {
  can_judge(curve, readings, best) and every year: Int {
    if can_judge(curve, readings, year) {
      not score(curve, readings, year) > score(curve, readings, best)
    }
  }
}

// Every year has the weight of its own score beside `best`'s, or none if it can't be judged.
pub spec fn is_weighed_beside(odds: Odds, curve: Curve, readings: [Reading], best: Int) -> Bool {
  every year: Int {
    weight_in(odds, year)
      == if can_judge(curve, readings, year) {
        rounded_weight(score(curve, readings, year) - score(curve, readings, best))
      } else {
        0
      }
  }
}

// The years are weighed beside one that has the top score.
pub spec fn are_right_odds(odds: Odds, curve: Curve, readings: [Reading]) -> Bool {
  any best: Int {
    is_likeliest(curve, readings, best) and is_weighed_beside(odds, curve, readings, best)
  }
}

// No year is more probable than `best`, and no older year is as probable.
pub spec fn is_best_year(odds: Odds, best: Int) -> Bool {
  weight_in(odds, best) == 1_000_000_000 and every i, weight in odds.weights {
    weight < weight_in(odds, best)
      or (weight == weight_in(odds, best) and odds.youngest + i <= best)
  }
}

// The first or the last year that can be judged is in a range, or is over a twentieth as likely as
// the best.
pub spec fn is_cut_off(dating: Dating, curve: Curve, readings: [Reading]) -> Bool {
  any year: Int {
    can_judge(curve, readings, year)
      and not (can_judge(curve, readings, year - 1) and can_judge(curve, readings, year + 1))
      and (is_in(dating.ranges, year)
        or 20 * weight_in(dating.odds, year) > weight_in(dating.odds, dating.best_year))
  }
}

// Some year between range `k` and the one before is less probable than every year that was chosen.
pub spec fn is_split_by_curve(dating: Dating, k: Int) -> Bool {
  require 1 <= k < dating.ranges.size

  any year in dating.ranges[k - 1].oldest + 1..dating.ranges[k].youngest {
    every i, inside in dating.odds.weights {
      if is_in(dating.ranges, dating.odds.youngest + i) { weight_in(dating.odds, year) < inside }
    }
  }
}

// Every year between range `k` and the one before is just as probable as one that was chosen.
pub spec fn is_split_by_tie(dating: Dating, k: Int) -> Bool {
  require 1 <= k < dating.ranges.size

  every year in dating.ranges[k - 1].oldest + 1..dating.ranges[k].youngest {
    any i, inside in dating.odds.weights {
      is_in(dating.ranges, dating.odds.youngest + i) and weight_in(dating.odds, year) == inside
    }
  }
}

// The 5% points of chi-squared, for one to eleven degrees of freedom.
const five_percent_points: List<F64> = [
  3.84, 5.99, 7.81, 9.49, 11.07, 12.59, 14.07, 15.51, 16.92, 18.31, 19.68,
]

pub spec fn fails_chi_squared(curve: Curve, readings: [Reading], year: Int) -> Bool {
  freedom = (readings.size - 1).clamp(1, 11)
  chi_squared(curve, readings, year) > five_percent_points[freedom - 1]
}

pub spec fn chi_squared(curve: Curve, readings: [Reading], year: Int) -> F64 {
  readings.sum(reading => squared_miss(reading, curve.at(year + reading.ring)))
}

// The weight of the pairs of years in which the first date is older by `gap`.
pub spec fn weigh_gap(first: Odds, second: Odds, gap: Int) -> Int {
  range_list(0, first.weights.size)
    .sum(i => weight_in(first, first.youngest + i) * weight_in(second, first.youngest + i - gap))
}

// The weight of the pairs of years in which the first date is older (1), the same (0) or younger
// (-1).
pub spec fn weigh_pairs(first: Odds, second: Odds, sign: Int) -> Int {
  range_list(0, first.weights.size)
    .sum(i => weight_in(first, first.youngest + i) * weigh_years(second, first.youngest + i, sign))
}

// The weight of the years that `year` is older than (1), the same as (0) or younger than (-1).
pub spec fn weigh_years(odds: Odds, year: Int, sign: Int) -> Int {
  range_list(0, odds.weights.size).sum(j => {
    other = odds.youngest + j
    if (year - other).clamp(-1, 1) == sign { weight_in(odds, other) } else { 0 }
  })
}

pub spec fn step_of(scale: Scale) -> Int {
  match scale.rounding {
    :exact => 1
    :five => 5
    :ten => 10
  }
}

// The number that is shown is a multiple of the step, or is that of 1 BC or AD 1.
pub spec fn is_round(scale: Scale, year: Int) -> Bool {
  shown = if scale.notation == :before_present {
    year
  } else if year >= 1950 {
    year - 1949
  } else {
    1950 - year
  }

  is_multiple = match scale.rounding {
    :exact => true
    :five => shown % 5 == 0
    :ten => shown % 10 == 0
  }

  is_multiple or (scale.notation == :bc_ad and shown == 1)
}

// Going from `year` to `rounded`, that is the first round year.
pub spec fn is_first_round(scale: Scale, year: Int, rounded: Int) -> Bool {
  is_round(scale, rounded) and every passed in min(year, rounded)..=max(year, rounded) {
    passed == rounded or not is_round(scale, passed)
  }
}

// Each range holds its exact one and has its weight, and each end stays or goes to the first round
// year, which is less than a step away.
pub spec fn is_widened(scale: Scale, exact: [Range], rounded: [Range]) -> Bool {
  rounded.size == exact.size and every k, range in rounded {
    range.weight == exact[k].weight
      and 0 <= range.oldest - exact[k].oldest < step_of(scale)
      and 0 <= exact[k].youngest - range.youngest < step_of(scale)
      and (range.oldest == exact[k].oldest or is_first_round(scale, exact[k].oldest, range.oldest))
      and (range.youngest == exact[k].youngest
        or is_first_round(scale, exact[k].youngest, range.youngest))
  }
}

pub spec fn are_apart(ranges: [Range]) -> Bool {
  every k in 1..ranges.size { ranges[k - 1].oldest + 1 < ranges[k].youngest }
}
