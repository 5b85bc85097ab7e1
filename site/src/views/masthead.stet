import icons { Icon }
import ../bench
import ../calendar { Notation }
import ../viewing
import ./controls { Segmented }

pub view Masthead() {
  <header class="masthead">
    <hgroup>
      <h1>"Wiggles in a Radiocarbon Date"</h1>
      <p>"The laboratory gives one precise number. Why does the calendar give several answers?"</p>
    </hgroup>
    <div class="row">
      <button class="ghost" disabled={not bench.can_undo} on.click={bench.go_back()}>
        <Icon name={icons.undo_2}/>"Undo"
      </button>
      <button class="ghost" disabled={not bench.can_redo} on.click={bench.go_forward()}>
        <Icon name={icons.redo_2}/>"Redo"
      </button>
      <Segmented
        aria-label="How years are written"
        choices={Notation.all}
        chosen={viewing.notation}
        label={it => it.label}
        on.choose={viewing.set_notation(value)}
      />
    </div>
  </header>
}
