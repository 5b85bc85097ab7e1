import ./curve { Curve }
import ./linking
import ./paths
import ./report
import ./wording
import ./zoom { Zoom }

test "any measurement near the practice curve can be dated, described and drawn" (
  offset: u8,
  error: Uncertainty,
  ring: Ring,
  is_linked: Bool,
  wiggle: Wiggle,
  level: Level,
  closeness: Zoom,
) {
  var edited = Survey { ..Survey.example(), level }
  for change in [
    Edit.age(1950 + 4 * Int(offset)),
    :error(error),
    :ring(ring),
    :link_all(is_linked),
    :wiggle(wiggle),
  ] {
    edited.apply(change)
  }

  shaped = Curve(edited.shape.knots())
  findings = linking.date_all(shaped, edited.samples, level)
  shown = closeness.frame(shaped, findings, 0)
  expect report.rows(findings.samples, "", level, :bc_ad).size > 3
  expect not wording.reason(findings.samples[0], shaped, is_linked).is_empty()
  expect not shown.year_ticks(:bc_ad).is_empty() and not shown.age_ticks().is_empty()
  :dated(dating) = findings.samples[0].outcome else return
  expect dating.ranges.any(range => range.has(dating.best_year))
  for range in dating.ranges {
    expect shown.has(range.oldest) and shown.has(range.youngest)
    expect not paths.shadow(shown, shaped, range).contains("NaN")
  }
}
