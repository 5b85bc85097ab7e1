// Says which of two dates came first, and by how much.
import ./calibration { Outcome }
import ./choice { Choice }
import ./difference { Order, max_years }
import ./linking { Findings }
import ./ranges { Level, Odds, Range }
import ./timber { Timber }

// One of the two dates. `place` is its position in the menus, and `timber` is none for a sample
// that isn't linked.
pub data Side { choice: Choice, place: Int, outcome: Outcome, timber: Timber?, ring: Int }

// This is none if the menus don't offer the choice.
pub fn side_of(findings: Findings, chosen: Choice) -> Side? {
  place = try choice.menu(findings.samples.map(it => it.sample)).find(chosen)
  match chosen {
    :timber(timber) => {
      Side { choice: chosen, place, outcome: try findings.outermost_ring(timber), timber, ring: 0 }
    }
    :sample(letter) => {
      finding = try findings.samples.first_where(it => it.sample.letter == letter)
      timber = if finding.sample.is_linked { some(finding.sample.timber) } else { none }
      Side { choice: chosen, place, outcome: finding.outcome, timber, ring: finding.sample.ring }
    }
  }
}

// Here a "year" is a number of years by which the first date is older.
pub data Gap { odds: Odds, ranges: List<Range> }

// `gap` is none if a date is too long to work it out.
pub data Comparison { is_by_rings: Bool, order: Order, gap: Gap? }

// This is none if either has no date.
pub fn compare(first: Side, second: Side, level: Level) -> Comparison? {
  // Ties go by the menus, so a pair is always worked out in the menus' order.
  if first.place < second.place { return compare_in_order(first, second, level) }
  (try compare_in_order(second, first, level)).swapped()
}

fn compare_in_order(higher: Side, lower: Side, level: Level) -> Comparison? {
  (:dated(first), :dated(second)) = (higher.outcome, lower.outcome) else return none
  if higher.timber is not none and higher.timber == lower.timber {
    return exactly(higher.ring - lower.ring)
  }

  Comparison {
    is_by_rings: false,
    order: difference.order(first.odds, second.odds),
    gap: gap_between(first.odds, second.odds, level),
  }
}

fn exactly(years: Int) -> Comparison {
  Comparison {
    is_by_rings: true,
    order: Order {
      older: if years > 0 { 1 } else { 0 },
      same: if years == 0 { 1 } else { 0 },
      younger: if years < 0 { 1 } else { 0 },
    },
    gap: Gap {
      odds: Odds { youngest: years, weights: [1] },
      ranges: [Range { youngest: years, oldest: years, weight: 1 }],
    },
  }
}

fn gap_between(first: Odds, second: Odds, level: Level) -> Gap? {
  if first.weights.size > max_years or second.weights.size > max_years { return none }
  odds = difference.gaps(first, second)
  Gap { odds, ranges: odds.ranges(level) }
}

fn Comparison.swapped(self) -> Comparison {
  Comparison {
    ..self,
    order: Order { older: @order.younger, same: @order.same, younger: @order.older },
    gap: @gap.map(it => it.negated()),
  }
}

fn Gap.negated(self) -> Gap {
  Gap {
    odds: Odds {
      youngest: -(@odds.youngest + @odds.weights.size - 1),
      weights: @odds.weights.reversed(),
    },
    ranges: @ranges.reversed()
      .map(it => Range { ..it, youngest: -it.oldest, oldest: -it.youngest }),
  }
}
