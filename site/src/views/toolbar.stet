// Chooses the curve, and how the chart shows it.
import icons { Icon }
import ../bench
import ../viewing
import ../zoom { Zoom }
import ./paste_dialog { PasteDialog }
import ./shaper { ShapeTools }

pub view Toolbar() {
  <div class="row toolbar">
    <CurveButtons/>
    <ZoomButtons/>
  </div>
  if viewing.is_shaping { <ShapeTools shape={bench.shape}/> }
}

view CurveButtons() {
  var is_pasting = false

  <div class="row">
    if bench.current.pasted is not none {
      <div class="segmented" role="group" aria-label="Which curve is used">
        <button
          class="small"
          aria-pressed={bench.pasted is none}
          on.click={bench.make(:use_pasted(false))}
        >
          "Practice"
        </button>
        <button
          class="small"
          aria-pressed={bench.pasted is not none}
          on.click={bench.make(:use_pasted(true))}
        >
          "Pasted"
        </button>
      </div>
    }
    <button class="small" on.click={@is_pasting = true}>
      <Icon name={icons.clipboard_paste}/>"Paste a curve"
    </button>
    if bench.pasted is none {
      <button
        class="small"
        aria-pressed={viewing.is_shaping}
        on.click={viewing.set_shaping(not viewing.is_shaping)}
      >
        <Icon name={icons.spline}/>"Shape the curve"
      </button>
    }
  </div>
  if @is_pasting { <PasteDialog on.close={@is_pasting = false}/> }
}

view ZoomButtons() {
  <div class="segmented" role="group" aria-label="Zoom">
    for choice in Zoom.all {
      <button
        class="small"
        aria-pressed={choice == viewing.closeness}
        on.click={viewing.set_zoom(choice)}
      >
        {choice.label}
      </button>
    }
  </div>
}
