// The results as rows for a spreadsheet, with one for each range. Each row names its curve and
// carries its cautions, so that a practice date can't be passed on as a real one.
import ./calibration { Outcome }
import ./curve { Curve }
import ./linking { Findings }
import ./ranges { Level, Range }
import ./rounding { Scale }
import ./timber { Timber, TimberNames }
import ./wording

const headings: List<Text> = [
  "Sample", "Name", "Age BP", "Uncertainty", "Linked at ring", "Curve", "Probability asked for",
  "From", "To", "Probability", "Cautions", "Timber", "Rounding",
]

pub fn rows(
  findings: Findings,
  timber_names: TimberNames,
  curve: Curve,
  curve_name: Str,
  level: Level,
  scale: Scale,
) -> List<List<Text>> {
  var found: List<List<Text>> = [headings]
  for finding in findings.samples {
    sample = finding.sample
    ring = if sample.is_linked { "{sample.ring}" } else { "" }
    start: List<Text> = [
      sample.letter.capital(),
      sample.name,
      "{sample.age}",
      "{sample.error}",
      ring,
      curve_name,
      wording.level(level),
    ]
    has_partners = findings.has_partners(sample)
    rounded = scale.outcome(findings, finding, curve)
    label = if sample.is_linked { sample.timber.label(timber_names) } else { "" }
    ends = range_cells(
      finding.outcome,
      rounded,
      has_partners,
      label,
      scale,
      () => wording.why_undated(finding),
    )
    for cells in ends { found.push(start + cells) }
  }

  for timber in Timber.all {
    outer = findings.outermost_ring(timber) else continue
    are_several_linked = findings.are_several_in(timber)
    start: List<Text> = ["", "Outermost ring", "", "", "0", curve_name, wording.level(level)]
    rounded = scale.outermost(findings, timber, curve)
    label = timber.label(timber_names)
    ends = range_cells(
      outer,
      rounded,
      are_several_linked,
      label,
      scale,
      () => wording.why_timber_is_undated(outer),
    )
    for cells in ends { found.push(start + cells) }
  }

  found
}

fn range_cells(
  outcome: Outcome,
  rounded: [Range],
  has_partners: Bool,
  timber_label: Str,
  scale: Scale,
  why_undated: fn() -> Text,
) -> List<List<Text>> {
  rounding = if scale.rounding == :exact { "" } else { "Outward to {scale.rounding.step} years" }
  :dated(dating) = outcome else return [["", "", "", why_undated(), timber_label, rounding]]
  cautions = wording.cautions(dating, has_partners).join(" ")
  rounded.reversed().map(range => [
    scale.notation.year(range.oldest),
    scale.notation.year(range.youngest),
    wording.percent(dating, range.weight),
    cautions,
    timber_label,
    if scale.leaves_exact(range) { "{rounding}, but some years were left exact" } else { rounding },
  ])
}
