// The sentences that describe a result.
import ./calibration { Dating }

// A weight as a percentage of all the probability.
pub fn percent(dating: Dating, weight: Int) -> Text {
  share = 100.0 * F64(weight) / F64(dating.odds.weights.sum())
  if share < 0.05 { "<0.1%" } else { "{share.to_fixed(1)}%" }
}

pub fn range_count(dating: Dating) -> Text {
  dating.ranges.size.with_noun("range", "separate ranges")
}

pub fn years(count: Int) -> Text { count.with_noun("year", "years") }

pub fn coverage(dating: Dating) -> Text {
  covered = percent(dating, dating.ranges.sum(range => range.weight))
  "{years(dating.year_count())} in all, with {covered} of the probability."
}
