// Takes a curve from the clipboard or a file, and says how it was read before it's used.
import uploads
import widgets/dialog
import ../bench
import ../calendar { Notation }
import ../curve { Knots }
import ../curve_text { Problem }
import ../survey { Pasted }
import ../viewing

type Parsed = good(Knots) | bad(Problem)

fn parse(text: Str, notation: Notation) -> Parsed {
  :good(curve_text.parse(text, notation) catch problem { return :bad(problem) })
}

// These outlive the dialog, so that Escape can't erase rows that were typed by hand.
var text = ""
var name = ""
var notation = Notation.before_present

pub view PasteDialog(on.close) {
  var unreadable_file: Text? = none
  live parsed = parse(@text, @notation)

  action open(files: List<File>) {
    restart if running

    file = files.first() else return
    @unreadable_file = none
    if await Files.read_text(file) is some(contents) {
      (@text, @name) = (contents, Files.name(file))
    } else {
      @unreadable_file = Files.name(file)
    }
  }

  fn submit() {
    :good(knots) = @parsed else return
    title = if @name.is_blank() { "Your curve" } else { @name.trim() }
    bench.make(:paste(Pasted { name: title, knots: Frozen.of(knots) }))
    viewing.set_zoom(none)
    clear_and_close()
  }

  fn clear_and_close() {
    (@text, @name, @notation) = ("", "", :before_present)
    on.close()
  }

  <dialog.AlertDialog class="paste" aria-label="Paste a calibration curve" on.close={on.close()}>
    <form on.submit={submit()}>
      <h2>"Paste a calibration curve"</h2>
      <p>
        "Give each point a line: its calendar year, its radiocarbon age, and the curve's error if you have it. A .14c file such as IntCal's already has these columns."
      </p>
      <uploads.DropZone class="rows" on.files={open(value)}>
        <textarea
          aria-label="Rows of the curve"
          placeholder="2500, 2440, 14\n2495, 2436, 14\n2490, 2431, 15"
          wrap="off"
          spellcheck="false"
          autofocus
          value={edit @text}
          on.input={@unreadable_file = none}
        ></textarea>
        <uploads.FileButton class="small" multiple={false} on.files={open(value)}>
          "Open a file"
        </uploads.FileButton>
      </uploads.DropZone>
      <div class="pair">
        <label>
          "The years are"
          <select value={edit @notation}>
            <option value="before_present">"cal BP (before 1950)"</option>
            <option value="bc_ad">"AD, or negative for BC"</option>
          </select>
        </label>
        <label>
          "Name of the curve" <input maxlength="60" placeholder="Your curve" value={edit @name}/>
        </label>
      </div>
      <div class="parse-message" role="status">
        if @unreadable_file is some(file_name) {
          <p class="alert danger">"{file_name} isn't UTF-8 text. Try copying its rows instead."</p>
        } else if not @text.is_blank() {
          <ParseMessage parsed={@parsed}/>
        }
      </div>
      <footer>
        <button type="button" on.click={clear_and_close()}>"Cancel"</button>
        <button class="primary" disabled={@parsed is :bad(_)}>"Use this curve"</button>
      </footer>
    </form>
  </dialog.AlertDialog>
}

view ParseMessage(parsed: Parsed) {
  match parsed {
    :bad(problem) => <p class="alert danger">{problem.message()}</p>
    :good(knots) => {
      span = Notation.bc_ad.span(knots[knots.size - 1].year, knots[0].year)
      <p class="alert success">"{knots.size.with_commas()} points, covering {span}."</p>
    }
  }
}
