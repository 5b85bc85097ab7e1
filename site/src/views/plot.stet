// The calibration curve, with the stretches that are in the selected sample's ranges picked out.
import ../bench
import ../paths
import ../practice { Shape }
import ../viewing
import ./shaper { Dots }
import ./trial { Trial }

pub view Plot() {
  live frame = viewing.shown
  live curve = bench.calibration_curve

  <div
    class="plot"
    on.pointermove={viewing.point_at(event)}
    on.pointerleave={viewing.stop_pointing()}
  >
    <svg
      class="layer"
      viewBox="0 0 100 100"
      preserveAspectRatio="none"
      role="img"
      aria-label="The calibration curve"
    >
      for year in @frame.year_ticks(viewing.notation) {
        <line class="grid" x1={@frame.x(year)} x2={@frame.x(year)} y1="0" y2="100"/>
      }
      <path class="curve-band" d={paths.curve_band(@frame, @curve)}/>
      <path
        class="curve-line"
        d={paths.curve_line(@frame, @curve, @frame.oldest, @frame.youngest)}
      />
      if bench.finding.outcome is :dated(dating) {
        for i, range in dating.ranges key i {
          <path class="shadow" d={paths.shadow(@frame, @curve, range)}/>
          <path class="match" d={paths.curve_line(@frame, @curve, range.oldest, range.youngest)}/>
        }
      }
    </svg>
    <CurveName/>
    <Trial/>
    if viewing.is_shaping { <Dots/> }
  </div>
}

view CurveName() {
  <p class="curve-name">
    if bench.pasted is some(pasted) {
      <b>{pasted.name}</b>
      "Pasted, with {pasted.knots.value.size.with_commas()} points."
    } else {
      <b>
        if bench.shape == (Shape {}) { "Practice curve" } else { "Practice curve, reshaped" }
      </b>
      "Invented. Not for dating real finds."
    }
  </p>
}
