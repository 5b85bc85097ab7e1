import ../calendar { Notation }
import ../viewing

pub view Toolbar() {
  <div class="row">
    <div class="segmented end" role="group" aria-label="How years are written">
      for notation in Notation.all {
        <button
          class="small"
          aria-pressed={notation == viewing.notation}
          on.click={viewing.set_notation(notation)}
        >
          {notation.label}
        </button>
      }
    </div>
  </div>
}
