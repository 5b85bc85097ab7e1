// The results as rows for a spreadsheet, with one for each range. Each row names its curve and
// carries its cautions, so that a practice date can't be passed on as a real one.
import ./calibration { Outcome }
import ./curve { Curve }
import ./linking { Finding, Findings }
import ./ranges { Level, Range }
import ./rounding { Scale }
import ./timber { Timber, TimberNames }
import ./wording

const headings: List<Text> = [
  "Sample", "Name", "Age BP", "Uncertainty", "Linked at ring", "Curve", "Probability asked for",
  "From", "To", "Probability", "Cautions", "Timber", "Rounding",
]

// One date of the copy. `finding` is none for a timber's outermost ring, and `timber` is none for a
// sample that isn't linked.
data Entry { finding: read Finding?, timber: Timber?, outcome: read Outcome, rounded: List<Range> }

pub fn rows(
  findings: Findings,
  timber_names: TimberNames,
  curve: Curve,
  curve_name: Str,
  level: Level,
  scale: Scale,
) -> List<List<Text>> {
  var found: List<List<Text>> = [headings]
  for entry in entries(findings, curve, scale) {
    start = entry.sample_cells() + [curve_name, wording.level(level)]
    for cells in entry.range_cells(findings, timber_names, scale) { found.push(start + cells) }
  }

  found
}

// The samples, and then the outermost ring of each timber that is in use.
fn entries(findings: Findings, curve: Curve, scale: Scale) -> List<Entry> {
  var found = List<Entry>()
  for finding in findings.samples {
    (timber, rounded) = (finding.sample.linked_timber(), scale.outcome(findings, finding, curve))
    found.push(Entry { finding, timber, outcome: finding.outcome, rounded })
  }

  for timber in Timber.all {
    outcome = findings.outermost_ring(timber) else continue
    rounded = scale.outermost(findings, timber, curve)
    found.push(Entry { finding: none, timber, outcome, rounded })
  }

  found
}

// The cells from Sample to "Linked at ring".
fn Entry.sample_cells(self) -> List<Text> {
  sample = @finding?.sample else return ["", "Outermost ring", "", "", "0"]
  ring = if sample.is_linked { "{sample.ring}" } else { "" }
  [sample.letter.capital(), sample.name, "{sample.age}", "{sample.error}", ring]
}

// With no date, this says why.
fn Entry.cautions(self, findings: Findings) -> Text {
  if @outcome is :dated(dating) {
    return wording.cautions(dating, findings.has_partners(@timber)).join(" ")
  }

  finding = @finding else return wording.why_linking_fails(@outcome)
  wording.why_sample_is_undated(finding)
}

// The cells from From to Rounding, for each range. With no date there is still one row.
fn Entry.range_cells(
  self,
  findings: Findings,
  names: TimberNames,
  scale: Scale,
) -> List<List<Text>> {
  (cautions, timber) = (@cautions(findings), @timber?.label(names) else "")
  rounding = if scale.rounding == :exact { "" } else { "Outward to {scale.rounding.step} years" }
  :dated(dating) = @outcome else return [["", "", "", cautions, timber, rounding]]
  @rounded.reversed().map(range => [
    scale.notation.year(range.oldest),
    scale.notation.year(range.youngest),
    wording.percent(dating, range.weight),
    cautions,
    timber,
    if scale.leaves_exact(range) { "{rounding}, but some years were left exact" } else { rounding },
  ])
}
