// Says which of two dates came first, and by how much.
import ./calibration { Outcome }
import ./choice { Choice }
import ./difference { GapOdds, GapRange, Order, max_years }
import ./linking { Findings }
import ./meaning
import ./ranges { Level, Odds }
import ./sample { Ring }
import ./timber { Timber }

// One of the two dates. `place` is its position in the menus, and `timber` is none for a sample
// that isn't linked.
pub data Side { choice: Choice, place: Int, outcome: Outcome, timber: Timber?, ring: Ring }

// This is none if the menus don't offer the choice.
pub fn side_of(findings: Findings, chosen: Choice) -> Side? {
  spec listed = choice.menu(findings.samples.map(it => it.sample))
  claim if result is some(side) { side.choice == chosen and listed.get(side.place) == chosen }

  // A timber is its outermost ring, and a sample has its linked date, if it's linked.
  claim if chosen is :timber(timber) {
    match result {
      none => not listed.has(chosen) or findings.outermost_ring(timber) is none
      some(side) => (side.timber, side.ring) == (some(timber), 0)
        and findings.outermost_ring(timber) is some(outer)
        and identical(side.outcome, outer)
    }
  }

  claim if chosen is :sample(letter) {
    match result {
      none => every finding in findings.samples { finding.sample.letter != letter }
      some(side) => any finding in findings.samples {
        (finding.sample.letter, finding.sample.ring) == (letter, side.ring)
          and side.timber
            == (if finding.sample.is_linked { some(finding.sample.timber) } else { none })
          and identical(side.outcome, finding.outcome)
      }
    }
  }

  place = try choice.menu(findings.samples.map(it => it.sample)).find(chosen)
  match chosen {
    :timber(timber) => {
      Side { choice: chosen, place, outcome: try findings.outermost_ring(timber), timber, ring: 0 }
    }
    :sample(letter) => {
      finding = try findings.samples.first_where(it => it.sample.letter == letter)
      timber = finding.sample.linked_timber()
      Side { choice: chosen, place, outcome: finding.outcome, timber, ring: finding.sample.ring }
    }
  }
}

// How many years older the first date may be.
pub data Gap { odds: GapOdds, ranges: List<GapRange> }

// `gap` is none if a date is too long to work it out.
pub data Comparison { is_by_rings: Bool, order: Order, gap: Gap? }

// This is none if either has no date.
pub fn compare(first: Side, second: Side, level: Level) -> Comparison? {
  require first.place != second.place

  claim (result is none) == (first.outcome is not :dated(_) or second.outcome is not :dated(_))

  // Two dates from one timber are their ring difference apart, with certainty.
  spec is_one_timber = first.timber is some(timber) and second.timber == timber
  claim if result is some(found) { found.is_by_rings == is_one_timber }
  claim if result is some(found) and is_one_timber {
    meaning.is_certain(found, first.ring - second.ring)
  }

  // Any others are independent. This covers the menus' order, and the next claims the other.
  claim if result is some(found) and not is_one_timber and first.place < second.place {
    first.outcome is :dated(a)
      and second.outcome is :dated(b)
      and meaning.is_independent(found, a.odds, b.odds, level)
  }

  // Swapping the two swaps older and younger, and changes no number: one way round has the
  // answer for the menus' order, and the other way has its mirror image.
  claim if first.place < second.place { identical(result, compare_in_order(first, second, level)) }
  claim if first.place > second.place and result is some(found) {
    compare_in_order(second, first, level) is some(other) and meaning.are_mirrored(found, other)
  }

  // Ties go by the menus, so a pair is always worked out in the menus' order.
  if first.place < second.place { return compare_in_order(first, second, level) }
  (try compare_in_order(second, first, level)).swapped()
}

fn compare_in_order(higher: Side, lower: Side, level: Level) -> Comparison? {
  (:dated(first), :dated(second)) = (higher.outcome, lower.outcome) else return none
  if higher.timber is not none and higher.timber == lower.timber {
    return exactly(higher.ring - lower.ring)
  }

  Comparison {
    is_by_rings: false,
    order: difference.order(first.odds, second.odds),
    gap: gap_between(first.odds, second.odds, level),
  }
}

fn exactly(years: Int) -> Comparison {
  Comparison {
    is_by_rings: true,
    order: Order {
      older: if years > 0 { 1 } else { 0 },
      same: if years == 0 { 1 } else { 0 },
      younger: if years < 0 { 1 } else { 0 },
    },
    gap: Gap {
      odds: GapOdds { least: years, weights: [1] },
      ranges: [GapRange { least: years, most: years, weight: 1 }],
    },
  }
}

fn gap_between(first: Odds, second: Odds, level: Level) -> Gap? {
  if first.weights.size > max_years or second.weights.size > max_years { return none }
  odds = difference.gaps(first, second)
  Gap { odds, ranges: odds.ranges(level) }
}

fn Comparison.swapped(self) -> Comparison {
  Comparison {
    ..self,
    order: Order { older: @order.younger, same: @order.same, younger: @order.older },
    gap: @gap.map(it => it.negated()),
  }
}

fn Gap.negated(self) -> Gap {
  Gap {
    odds: GapOdds {
      least: -(@odds.least + @odds.weights.size - 1),
      weights: @odds.weights.reversed(),
    },
    ranges: @ranges.reversed().map(it => GapRange { ..it, least: -it.most, most: -it.least }),
  }
}
