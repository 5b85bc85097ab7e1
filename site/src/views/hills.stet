// How probable each year is for the selected sample. The years that stand above the waterline are
// the ones in its ranges.
import ../bench
import ../calibration { Dating }
import ../paths
import ../viewing
import ../wording

pub view Hills() {
  live frame = viewing.shown

  <div
    class="hills"
    on.pointermove={viewing.point_at(event)}
    on.pointerleave={viewing.stop_pointing()}
  >
    if bench.finding.outcome is :dated(dating) {
      for i, range in dating.ranges.reversed() key i {
        left = @frame.left(range.oldest)
        <div
          class="column"
          style.left="{left}%"
          style.width="{@frame.right(range.youngest) - left}%"
        >
          <b>{wording.percent(dating, range.weight)}</b>
        </div>
      }
      <div class="ground">
        <Bars dating={dating}/>
        <div class="waterline" style.top="{paths.top_of(dating.waterline())}%"></div>
      </div>
      <YearPicker dating={dating}/>
    } else {
      <p>"No years fit."</p>
    }
  </div>
}

// The keyboard's way to point at a year. Its value is negated, so that it rises to the right.
view YearPicker(dating: Dating) {
  year = viewing.tried_year else dating.best_year

  <div
    class="year-picker"
    role="slider"
    tabindex="0"
    aria-label="Year to try"
    aria-valuemin={-viewing.shown.oldest}
    aria-valuemax={-viewing.shown.youngest}
    aria-valuenow={-year}
    aria-valuetext="{viewing.notation.year(year)}: {wording.verdict(dating, year)}"
    on.keydown={viewing.step_from(year, event)}
    on.blur={viewing.stop_pointing()}
  >
    <small>"Press ← or → to try a year."</small>
  </div>
}

// Every year in gray, and over those the chosen years in the sample's color.
pub view Bars(dating: Dating) {
  live frame = viewing.shown

  <svg class="layer" viewBox="0 0 100 100" preserveAspectRatio="none" aria-hidden="true">
    <path class="excluded" d={paths.bars(@frame, dating.odds, @frame.oldest, @frame.youngest)}/>
    for i, range in dating.ranges.reversed() key i {
      <path class="chosen" d={paths.bars(@frame, dating.odds, range.oldest, range.youngest)}/>
    }
  </svg>
}
