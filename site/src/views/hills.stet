// How probable each year is for the selected sample. The years that stand above the waterline are
// the ones in its ranges.
import ../bench
import ../calibration { Dating, peak_weight }
import ../frame { Frame }
import ../paths
import ../ranges { Odds, Range }
import ../viewing
import ../wording

pub view Hills() {
  <div
    class="hills"
    on.pointermove={viewing.point_at(event)}
    on.pointerleave={viewing.stop_pointing()}
  >
    if bench.finding.outcome is :dated(dating) {
      <Landscape
        frame={viewing.shown}
        odds={dating.odds}
        ranges={dating.ranges}
        chances={dating.ranges.map(range => wording.percent(dating, range.weight))}
        waterline={dating.waterline()}
      />
      <YearPicker dating={dating}/>
    } else {
      <p>"No years fit."</p>
    }
  </div>
}

// The keyboard's way to point at a year. Its value is negated, so that it rises to the right.
view YearPicker(dating: Dating) {
  year = viewing.tried_year else dating.best_year

  <div
    class="year-picker"
    role="slider"
    tabindex="0"
    aria-label="Year to try"
    aria-valuemin={-viewing.shown.oldest}
    aria-valuemax={-viewing.shown.youngest}
    aria-valuenow={-year}
    aria-valuetext="{viewing.notation.year(year)}: {wording.year_chance(dating, year)}"
    on.keydown={viewing.step_from(year, event)}
    on.blur={viewing.stop_pointing()}
  >
    <small>"Press ← or → to try a year."</small>
  </div>
}

// The bars, the waterline, and a column for each range with its chance at the top.
pub view Landscape(
  frame: Frame,
  odds: Odds,
  ranges: [Range],
  chances: [Text],
  waterline: Int,
  peak: Int = peak_weight,
) {
  for i, range in ranges.reversed() key i {
    left = frame.left(range.oldest)
    <div class="column" style.left="{left}%" style.width="{frame.right(range.youngest) - left}%">
      <b>{chances[ranges.size - 1 - i]}</b>
    </div>
  }
  <div class="ground">
    <Bars frame={frame} odds={odds} ranges={ranges} peak={peak}/>
    <div class="waterline" style.top="{paths.top_of(waterline, peak)}%"></div>
  </div>
}

// Every year in gray, and over those the chosen years in color.
pub view Bars(frame: Frame, odds: Odds, ranges: [Range], peak: Int = peak_weight) {
  <svg class="layer" viewBox="0 0 100 100" preserveAspectRatio="none" aria-hidden="true">
    <path class="excluded" d={paths.bars(frame, odds, frame.oldest, frame.youngest, peak: peak)}/>
    for i, range in ranges.reversed() key i {
      <path class="chosen" d={paths.bars(frame, odds, range.oldest, range.youngest, peak: peak)}/>
    }
  </svg>
}
