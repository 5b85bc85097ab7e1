// The controls that shape the practice curve.
import ../bench
import ../practice { Shape }
import ../viewing
import ./dragging { Draggable }

pub view ShapeTools(shape: Shape) {
  <div class="row shape-tools">
    <span>"Drag a dot up or down."</span>
    <div class="row">
      <label for="wiggle">"Wiggle size"</label>
      <input
        id="wiggle"
        type="range"
        min="0"
        max="200"
        step="5"
        value={shape.wiggle}
        on.input={bench.preview(:wiggle(value))}
        on.change={bench.settle()}
        on.pointerup={bench.settle()}
        on.pointercancel={bench.cancel()}
      />
      <output for="wiggle">"{shape.wiggle}%"</output>
    </div>
    <button class="small" disabled={shape == Shape {}} on.click={bench.make(:reshape(Shape {}))}>
      "Reset the curve"
    </button>
  </div>
}

pub view Dots() {
  <div class="dots">
    for year in practice.handle_years() { <Dot year={year}/> }
  </div>
}

view Dot(year: Int) {
  age = bench.calibration_curve.at(year).age.to_int_clamped()

  <Draggable
    grip={:dot(year, age)}
    class="dot"
    role="slider"
    tabindex="0"
    aria-label="Curve at {viewing.notation.year(year)}"
    aria-orientation="vertical"
    aria-valuemin={viewing.shown.low_age}
    aria-valuemax={viewing.shown.high_age}
    aria-valuenow={age}
    style.left="{viewing.shown.x(year)}%"
    style.top="{viewing.shown.y(F64(age))}%"
  />
}
