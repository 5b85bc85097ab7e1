// A comparison in words.
import ./choice { Choice }
import ./comparison { Comparison, Side }
import ./difference { max_years }
import ./linking { Findings }
import ./ranges { Level }
import ./timber { TimberNames }
import ./wording

pub const reminder = "This compares when the samples grew. A burial may be later."

pub fn label(chosen: Choice, findings: Findings, names: TimberNames) -> Text {
  match chosen {
    :timber(timber) => timber.label(names)
    :sample(letter) => {
      name = findings.of_sample(letter).sample.name
      if name.is_empty() {
        "Sample {letter.capital()}"
      } else {
        "Sample {letter.capital()}: {name}"
      }
    }
  }
}

// Only the rings can make anything certain.
fn percent(share: F64, is_by_rings: Bool) -> Text {
  if is_by_rings { return "{share.to_fixed(0)}%" }
  if share < 0.05 { return "<0.1%" }
  if share >= 99.95 { ">99.9%" } else { "{share.to_fixed(1)}%" }
}

// `share` is the percentage that `chance` writes.
pub data Line { words: Text, share: F64, chance: Text }

fn line(words: Str, weight: i128, total: i128, is_by_rings: Bool) -> Line {
  share = 100.0 * F64(weight) / F64(total)
  Line { words, share, chance: percent(share, is_by_rings) }
}

pub fn order_lines(found: Comparison) -> List<Line> {
  total = found.order.total()
  [
    line("The first is older", found.order.older, total, found.is_by_rings),
    line("The same year", found.order.same, total, found.is_by_rings),
    line("The first is younger", found.order.younger, total, found.is_by_rings),
  ]
}

// There is a line for each range, from younger to older.
pub fn gap_lines(found: Comparison) -> List<Line> {
  gap = found.gap else return []
  total = gap.odds.weights.sum()
  gap.ranges.map(range => {
    words = span(range.least, range.most)
    is_exact = found.is_by_rings and range.least != 0
    line(if is_exact { "exactly {words}" } else { words }, range.weight, total, found.is_by_rings)
  })
}

// Each end is a number of years older.
fn span(least: Int, most: Int) -> Text {
  if least == most { return single(least) }
  if least >= 0 { return "{least}–{most} years older" }
  if most <= 0 { return "{-most}–{-least} years younger" }
  "from {single(least)} to {single(most)}"
}

fn single(gap: Int) -> Text {
  if gap == 0 { return "the same year" }
  "{gap.abs()} {if gap.abs() == 1 { "year" } else { "years" }} {if gap > 0 { "older" } else { "younger" }}"
}

// Says what the numbers rest on, or why some or all of them are missing.
pub fn reasons(
  sides: [Side],
  found: Comparison?,
  findings: Findings,
  names: TimberNames,
) -> List<Text> {
  var said = List<Text>()
  if found is some(it) {
    said.push(
      if it.is_by_rings {
        "Both are from one timber, so the rings settle it."
      } else {
        "The two dates are treated as independent."
      }
    )
  }

  for side in sides {
    whose = label(side.choice, findings, names)
    :dated(dating) = side.outcome else {
      said.push("{whose} has no date. {wording.why_choice_is_undated(side.choice, findings)}")
      continue
    }

    if found is some(it) and it.gap is none and dating.odds.weights.size > max_years {
      said.push(
        "The possible years of {whose} stretch over more than {max_years.with_commas()} years, which is too long to work out the gap."
      )
    }
  }

  said
}

pub fn cautions(side: Side, findings: Findings, names: TimberNames) -> List<Text> {
  :dated(dating) = side.outcome else return []
  whose = label(side.choice, findings, names)
  wording.cautions(dating, findings.has_partners(side.timber)).map(caution => "{whose} — {caution}")
}

// All that the panel says, as text to copy.
pub fn whole(
  sides: [Side],
  found: Comparison?,
  findings: Findings,
  names: TimberNames,
  curve_name: Str,
  level: Level,
) -> Text {
  var lines: List<Text> = ["Which came first?"]
  for i, side in sides {
    detail = match (side.choice, side.timber) {
      (:timber(_), _) => "outermost ring"
      (_, some(timber)) => "linked in {timber.label(names)}"
      else => "not linked"
    }

    lines.push("{["First", "Second"][i]}: {label(side.choice, findings, names)} ({detail})")
  }

  lines += ["Curve: {curve_name}", "Probability asked for: {wording.level(level)}"]
  if found is some(it) {
    lines += order_lines(it).map(part => "{part.words}: {part.chance}")
    lines += gap_lines(it).map(part => "Gap: {part.words} ({part.chance})")
  }

  lines += reasons(sides, found, findings, names)
  lines += sides.flat_map(side => cautions(side, findings, names))
  lines.push(reminder)
  lines.join("\n")
}
