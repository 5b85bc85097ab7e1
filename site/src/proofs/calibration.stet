// The lemmas that calibration.stet's claims need.
part of calibration

spec fn judges_just(curve: Curve, readings: [Reading], youngest: Int, oldest: Int) -> Bool {
  every year: Int {
    meaning.can_judge(curve, readings, year) == (youngest <= year <= oldest)
  }
}

// The odds have these weights from `youngest` on, and no others.
spec fn has_weights(odds: Odds, youngest: Int, weights: [Weight]) -> Bool {
  every year: Int {
    meaning.weight_in(odds, year) == (weights.get(year - youngest) else 0)
  }
}

// The year that the others are weighed beside is any that has the top score.
proof fn odds_follow_scores(
  odds: Odds,
  curve: Curve,
  readings: [Reading],
  youngest: Int,
  scores: [F64],
  weights: [Weight],
) {
  require scores.size == weights.size > 0
    and -10_000 <= youngest
    and youngest + scores.size <= 200_000
  require judges_just(curve, readings, youngest, youngest + scores.size - 1)
  require has_weights(odds, youngest, weights)
  require every i, score in scores {
    identical(score, meaning.score(curve, readings, youngest + i))
      and weights[i] == meaning.rounded_weight(score - (scores.max() else 0.0))
  }

  claim meaning.are_right_odds(odds, curve, readings)

  top = scores.max() else 0.0
  likeliest = youngest + (scores.find_where(it => identical(it, top)) else 0)
  prove meaning.is_likeliest(curve, readings, likeliest)
  prove meaning.is_weighed_beside(odds, curve, readings, likeliest)
}

// Some year is chosen, and the best one would be chosen before it.
proof fn best_year_is_chosen(odds: Odds, ranges: [Range], best: Int) {
  require meaning.is_best_year(odds, best)
  require ranges.size > 0 and is_weighed_right(odds, ranges[0])
  require every i, inside in odds.weights {
    every j, other in odds.weights {
      if is_in(ranges, odds.youngest + i) and (other > inside or (other == inside and j > i)) {
        is_in(ranges, odds.youngest + j)
      }
    }
  }

  claim is_in(ranges, best)
}

// Separate ranges share no year, so their lengths add up to the number of years in them.
proof fn counts_years(ranges: [Range], youngest: Int, size: Int) {
  require size >= 0
  require every range in ranges { youngest <= range.youngest <= range.oldest < youngest + size }
  require every k in 1..ranges.size { ranges[k - 1].oldest + 1 < ranges[k].youngest }
  claim range_list(0, size).count(i => is_in(ranges, youngest + i))
    == ranges.sum(it => it.oldest - it.youngest + 1)

  last = ranges.last() else return
  rest = ranges[..ranges.size - 1]
  (from, to) = (last.youngest - youngest, last.oldest - youngest + 1)
  counts_years(rest, youngest, from)
  prove range_list(0, size) == range_list(0, from) + range_list(from, to) + range_list(to, size)
  prove range_list(0, from).count(i => is_in(ranges, youngest + i))
    == range_list(0, from).count(i => is_in(rest, youngest + i))
}
