// The results as rows for a spreadsheet, with one for each range. Each row names its curve and
// carries its cautions, so that a practice date can't be passed on as a real one.
import ./calendar { Notation }
import ./calibration { Outcome }
import ./linking { Findings }
import ./ranges { Level }
import ./timber { Timber, TimberNames }
import ./wording

const headings: List<Text> = [
  "Sample", "Name", "Age BP", "Uncertainty", "Linked at ring", "Curve", "Probability asked for",
  "From", "To", "Probability", "Cautions", "Timber",
]

pub fn rows(
  findings: Findings,
  timber_names: TimberNames,
  curve_name: Str,
  level: Level,
  notation: Notation,
) -> List<List<Text>> {
  var found: List<List<Text>> = [headings]
  for finding in findings.samples {
    sample = finding.sample
    ring = if sample.is_linked { "{sample.ring}" } else { "" }
    start: List<Text> = [
      sample.letter.capital(),
      sample.name,
      "{sample.age}",
      "{sample.error}",
      ring,
      curve_name,
      wording.level(level),
    ]
    has_partners = findings.has_partners(sample)
    ends = range_cells(finding.outcome, has_partners, notation, () => wording.why_undated(finding))
    label = if sample.is_linked { sample.timber.label(timber_names) } else { "" }
    for cells in ends { found.push(start + cells + [label]) }
  }

  for timber in Timber.all {
    outer = findings.outermost_ring(timber) else continue
    are_several_linked = findings.are_several_in(timber)
    start: List<Text> = ["", "Outermost ring", "", "", "0", curve_name, wording.level(level)]
    ends =
      range_cells(outer, are_several_linked, notation, () => wording.why_timber_is_undated(outer))
    for cells in ends { found.push(start + cells + [timber.label(timber_names)]) }
  }

  found
}

fn range_cells(
  outcome: Outcome,
  has_partners: Bool,
  notation: Notation,
  why_undated: fn() -> Text,
) -> List<List<Text>> {
  :dated(dating) = outcome else return [["", "", "", why_undated()]]
  cautions = wording.cautions(dating, has_partners).join(" ")
  dating.ranges.reversed().map(range => [
    notation.year(range.oldest),
    notation.year(range.youngest),
    wording.percent(dating, range.weight),
    cautions,
  ])
}
