// The chart reads like a corner: in from the measurement on the left, across to the curve, and
// down to the calendar years.
import ../bench
import ../viewing
import ./dragging { DragArea }
import ./hills { Hills }
import ./lanes { Lanes }
import ./measurement { Measurement }
import ./plot { Plot }

pub view Chart() {
  <div class="chart">
    <p class="axis-title">"Radiocarbon age, years BP"</p>
    <DragArea class="stage">
      <div class="age-axis" aria-hidden="true">
        for age in viewing.shown.age_ticks() {
          <span style.top="{viewing.shown.y(F64(age))}%">"{age}"</span>
        }
      </div>
      <Plot/>
      <Measurement/>
    </DragArea>
    <div class="chart-row">
      <p class="row-title">
        <b>"Likely years for {bench.sample.letter.capital()}"</b>
        <span class="wide-only">"Those below the dashed line are left out."</span>
      </p>
      <Hills/>
    </div>
    <div class="year-axis" aria-hidden="true">
      for year in viewing.shown.year_ticks(viewing.notation) {
        <span style.left="{viewing.shown.x(year)}%">{viewing.notation.year(year)}</span>
      }
    </div>
    if bench.samples.size > 1 or bench.sample.is_linked { <Lanes/> }
  </div>
}
