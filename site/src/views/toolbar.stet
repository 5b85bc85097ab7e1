import icons { Icon }
import ../bench
import ../calendar { Notation }
import ../viewing
import ./shaper { ShapeTools }

pub view Toolbar() {
  <div class="row">
    <button
      class="small"
      aria-pressed={viewing.is_shaping}
      on.click={viewing.set_shaping(not viewing.is_shaping)}
    >
      <Icon name={icons.spline}/>"Shape the curve"
    </button>
    <div class="segmented end" role="group" aria-label="How years are written">
      for notation in Notation.all {
        <button
          class="small"
          aria-pressed={notation == viewing.notation}
          on.click={viewing.set_notation(notation)}
        >
          {notation.label}
        </button>
      }
    </div>
  </div>
  if viewing.is_shaping { <ShapeTools shape={bench.shape}/> }
}
