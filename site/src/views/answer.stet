// The selected sample's ranges, in words.
import ../bench
import ../calibration { Dating }
import ../viewing
import ../wording

pub view Answer() {
  <section class="panel answer" aria-label="Calendar date">
    if bench.finding.outcome is :dated(dating) {
      <h2 aria-live="polite">{wording.range_count(dating)}</h2>
      <RangeList dating={dating}/>
      <p class="coverage">{wording.coverage(dating)}</p>
      for caution in wording.cautions(dating, bench.has_partners) {
        <p class="alert warning">{caution}</p>
      }
    } else {
      <h2>"No date"</h2>
    }
    <p class="reason">
      {wording.reason(bench.finding, bench.calibration_curve, bench.has_partners)}
    </p>
  </section>
}

view RangeList(dating: Dating) {
  <ol class="ranges">
    for i, range in dating.ranges.reversed() key i {
      <li>
        <span class="share-bar" style.width="{dating.percent_of(range.weight)}%"></span>
        <b>{viewing.notation.span(range.oldest, range.youngest)}</b>
        <small>{wording.years(range.year_count())}</small>
        <span class="share">{wording.percent(dating, range.weight)}</span>
      </li>
    }
  </ol>
}
