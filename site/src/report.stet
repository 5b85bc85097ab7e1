// The results as rows for a spreadsheet, with one for each range. Each row names its curve and
// carries its cautions, so that a practice date can't be passed on as a real one.
import ./calendar { Notation }
import ./linking { Finding }
import ./ranges { Level }
import ./wording

const headings: List<Text> = [
  "Sample", "Name", "Age BP", "Uncertainty", "Linked at ring", "Curve", "Probability asked for",
  "From", "To", "Probability", "Cautions",
]

pub fn rows(
  findings: [Finding],
  curve_name: Str,
  level: Level,
  notation: Notation,
) -> List<List<Text>> {
  are_several_linked = findings.count(it => it.sample.is_linked) > 1
  var found: List<List<Text>> = [headings]
  for finding in findings {
    sample = finding.sample
    ring = if sample.is_linked { "{sample.ring}" } else { "" }
    start: List<Text> = [
      sample.letter.capital(),
      sample.name,
      "{sample.age}",
      "{sample.error}",
      ring,
      curve_name,
      wording.level(level),
    ]
    for cells in range_cells(finding, sample.is_linked and are_several_linked, notation) {
      found.push(start + cells)
    }
  }

  found
}

fn range_cells(finding: Finding, has_partners: Bool, notation: Notation) -> List<List<Text>> {
  :dated(dating) = finding.outcome else return [["", "", "", wording.why_undated(finding)]]
  cautions = wording.cautions(dating, has_partners).join(" ")
  dating.ranges.reversed().map(range => [
    notation.year(range.oldest),
    notation.year(range.youngest),
    wording.percent(dating, range.weight),
    cautions,
  ])
}
