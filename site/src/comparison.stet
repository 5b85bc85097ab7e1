// Says which of two dates came first, and by how much.
import ./calibration { Outcome }
import ./choice { Choice }
import ./difference { Order, max_years }
import ./linking { Findings }
import ./meaning
import ./ranges { Level, Odds, Range }
import ./sample { Ring }
import ./timber { Timber }

// One of the two dates. `place` is its position in the menus, and `timber` is none for a sample
// that isn't linked.
pub data Side { choice: Choice, place: Int, outcome: Outcome, timber: Timber?, ring: Ring }

// This is none if the menus don't offer the choice.
pub fn side_of(findings: Findings, chosen: Choice) -> Side? {
  spec listed = choice.menu(findings.samples.map(it => it.sample))
  claim if result is some(side) { side.choice == chosen and listed.get(side.place) == chosen }

  // A timber is its outermost ring, and a sample has its linked date, if it's linked.
  claim if chosen is :timber(timber) {
    match result {
      none => not listed.has(chosen) or findings.outermost_ring(timber) is none
      some(side) => (side.timber, side.ring) == (some(timber), 0)
        and findings.outermost_ring(timber) is some(outer)
        and identical(side.outcome, outer)
    }
  }

  claim if chosen is :sample(letter) {
    match result {
      none => every finding in findings.samples { finding.sample.letter != letter }
      some(side) => any finding in findings.samples {
        (finding.sample.letter, finding.sample.ring) == (letter, side.ring)
          and side.timber
            == (if finding.sample.is_linked { some(finding.sample.timber) } else { none })
          and identical(side.outcome, finding.outcome)
      }
    }
  }

  place = try choice.menu(findings.samples.map(it => it.sample)).find(chosen)
  match chosen {
    :timber(timber) => {
      Side { choice: chosen, place, outcome: try findings.outermost_ring(timber), timber, ring: 0 }
    }
    :sample(letter) => {
      finding = try findings.samples.first_where(it => it.sample.letter == letter)
      timber = if finding.sample.is_linked { some(finding.sample.timber) } else { none }
      Side { choice: chosen, place, outcome: finding.outcome, timber, ring: finding.sample.ring }
    }
  }
}

// Here a "year" is a number of years by which the first date is older.
pub data Gap { odds: Odds, ranges: List<Range> }

// `gap` is none if a date is too long to work it out.
pub data Comparison { is_by_rings: Bool, order: Order, gap: Gap? }

// This is none if either has no date.
pub fn compare(first: Side, second: Side, level: Level) -> Comparison? {
  require first.place != second.place

  claim (result is none) == (first.outcome is not :dated(_) or second.outcome is not :dated(_))

  // Two dates from one timber are their ring difference apart, with certainty.
  spec is_one_timber = first.timber is some(timber) and second.timber == timber
  claim if result is some(found) { found.is_by_rings == is_one_timber }
  claim if result is some(found) and is_one_timber { is_certain(found, first.ring - second.ring) }

  // Any others are independent. This covers the menus' order, and the next claims the other.
  claim if result is some(found) and not is_one_timber and first.place < second.place {
    first.outcome is :dated(a)
      and second.outcome is :dated(b)
      and is_independent(found, a.odds, b.odds, level)
  }

  // Swapping the two swaps older and younger, and changes no number: one way round has the
  // answer for the menus' order, and the other way has its mirror image.
  claim if first.place < second.place { identical(result, compare_in_order(first, second, level)) }
  claim if first.place > second.place and result is some(found) {
    compare_in_order(second, first, level) is some(other) and are_mirrored(found, other)
  }

  // Ties go by the menus, so a pair is always worked out in the menus' order.
  if first.place < second.place { return compare_in_order(first, second, level) }
  (try compare_in_order(second, first, level)).swapped()
}

spec fn is_certain(found: Comparison, years: Int) -> Bool {
  gap = found.gap else return false
  [range] = gap.ranges else return false
  total = found.order.older + found.order.same + found.order.younger
  (range.youngest, range.oldest) == (years, years)
    and gap.odds.youngest == years
    and gap.odds.weights.size == 1
    and range.weight == gap.odds.weights[0] > 0
    and total > 0
    and found.order.older == (if years > 0 { total } else { 0 })
    and found.order.younger == (if years < 0 { total } else { 0 })
}

spec fn is_independent(found: Comparison, first: Odds, second: Odds, level: Level) -> Bool {
  is_short = first.weights.size <= 5000 and second.weights.size <= 5000
  found.order.older == meaning.weigh_pairs(first, second, 1)
    and found.order.same == meaning.weigh_pairs(first, second, 0)
    and found.order.younger == meaning.weigh_pairs(first, second, -1)
    and match found.gap {
      none => not is_short
      some(gap) => is_short
        and identical(gap.odds, difference.gaps(first, second))
        and gap.ranges == gap.odds.ranges(level)
    }
}

spec fn are_mirrored(a: Comparison, b: Comparison) -> Bool {
  (a.order.older, a.order.same, a.order.younger) == (b.order.younger, b.order.same, b.order.older)
    and match (a.gap, b.gap) {
      (some(ours), some(theirs)) => are_opposite(ours, theirs)
      (none, none) => true
      else => false
    }
}

spec fn are_opposite(a: Gap, b: Gap) -> Bool {
  if a.ranges.size != b.ranges.size or a.odds.weights.size != b.odds.weights.size { return false }
  have_same_ranges = every k, range in a.ranges {
    other = b.ranges[b.ranges.size - 1 - k]
    range.youngest + other.oldest == 0
      and range.oldest + other.youngest == 0
      and range.weight == other.weight
  }

  have_same_ranges and every i, weight in a.odds.weights {
    j = b.odds.weights.size - 1 - i
    a.odds.youngest + i + b.odds.youngest + j == 0 and weight == b.odds.weights[j]
  }
}

fn compare_in_order(higher: Side, lower: Side, level: Level) -> Comparison? {
  (:dated(first), :dated(second)) = (higher.outcome, lower.outcome) else return none
  if higher.timber is not none and higher.timber == lower.timber {
    return exactly(higher.ring - lower.ring)
  }

  Comparison {
    is_by_rings: false,
    order: difference.order(first.odds, second.odds),
    gap: gap_between(first.odds, second.odds, level),
  }
}

fn exactly(years: Int) -> Comparison {
  Comparison {
    is_by_rings: true,
    order: Order {
      older: if years > 0 { 1 } else { 0 },
      same: if years == 0 { 1 } else { 0 },
      younger: if years < 0 { 1 } else { 0 },
    },
    gap: Gap {
      odds: Odds { youngest: years, weights: [1] },
      ranges: [Range { youngest: years, oldest: years, weight: 1 }],
    },
  }
}

fn gap_between(first: Odds, second: Odds, level: Level) -> Gap? {
  if first.weights.size > max_years or second.weights.size > max_years { return none }
  odds = difference.gaps(first, second)
  Gap { odds, ranges: odds.ranges(level) }
}

fn Comparison.swapped(self) -> Comparison {
  Comparison {
    ..self,
    order: Order { older: @order.younger, same: @order.same, younger: @order.older },
    gap: @gap.map(it => it.negated()),
  }
}

fn Gap.negated(self) -> Gap {
  Gap {
    odds: Odds {
      youngest: -(@odds.youngest + @odds.weights.size - 1),
      weights: @odds.weights.reversed(),
    },
    ranges: @ranges.reversed()
      .map(it => Range { ..it, youngest: -it.oldest, oldest: -it.youngest }),
  }
}
