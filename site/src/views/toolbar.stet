// Chooses the curve, and how the chart shows it.
import icons { Icon }
import ../bench
import ../viewing
import ../zoom { Zoom }
import ./controls { Segmented }
import ./paste_dialog { PasteDialog }
import ./shaper { ShapeTools }

pub view Toolbar() {
  <div class="row toolbar">
    <CurveButtons/>
    <Segmented
      aria-label="Zoom"
      choices={Zoom.all}
      chosen={viewing.closeness}
      label={it => it.label}
      on.choose={viewing.set_zoom(value)}
    />
  </div>
  if viewing.is_shaping { <ShapeTools shape={bench.shape}/> }
}

view CurveButtons() {
  var is_pasting = false

  <div class="row">
    if bench.current.pasted is not none {
      <Segmented
        aria-label="Which curve is used"
        choices={[false, true]}
        chosen={bench.pasted is not none}
        label={is_pasted => if is_pasted { "Pasted" } else { "Practice" }}
        on.choose={bench.make(:use_pasted(value))}
      />
    }
    <button class="small" on.click={@is_pasting = true}>
      <Icon name={icons.clipboard_paste}/>"Paste a curve"
    </button>
    if bench.pasted is none {
      <button
        class="small"
        aria-pressed={viewing.is_shaping}
        on.click={viewing.set_shaping(not viewing.is_shaping)}
      >
        <Icon name={icons.spline}/>"Shape the curve"
      </button>
    }
  </div>
  if @is_pasting { <PasteDialog on.close={@is_pasting = false}/> }
}
