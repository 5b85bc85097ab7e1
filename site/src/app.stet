// Wiggles in a Radiocarbon Date shows why one measurement can give several ranges of years.
import widgets/dialog
import widgets/shortcuts
import widgets/toasts
import ./bench
import ./views/answer { Answer }
import ./views/chart { Chart }
import ./views/lessons { Lessons }
import ./views/level_picker { LevelPicker }
import ./views/masthead { Masthead }
import ./views/notes { Notes }
import ./views/results { Results }
import ./views/sample_form { SampleForm }
import ./views/timber { Timbers }
import ./views/toolbar { Toolbar }
import ./views/which_first { WhichFirst }

type Command = undo | redo | cancel

const commands: List<shortcuts.Command<Command>> = [
  shortcuts.Command { id: :undo, label: "Undo", keys: "mod+z" },
  shortcuts.Command { id: :redo, label: "Redo", keys: "mod+shift+z" },
  shortcuts.Command { id: :cancel, label: "Cancel a drag", keys: "escape" },
]

view Page() {
  var listener = shortcuts.Listener()

  <main
    class="page sample-{bench.sample.letter.name}"
    on.keydown={if @listener.press(event, commands) is some(command) { run(command) }}
  >
    <Masthead/>
    if bench.is_save_unreadable {
      <p class="alert warning" role="alert">
        "Your saved survey couldn't be read. The next edit will replace it."
      </p>
    }
    <Lessons/>
    <div class="workbench">
      <section class="panel figure" aria-label="Calibration chart"><Toolbar/><Chart/></section>
      <div class="sidebar">
        <section class="panel" aria-label="Measurement"><SampleForm/><LevelPicker/></section>
        <Answer/>
        <Notes/>
      </div>
      <div class="below"><Timbers/><WhichFirst/><Results/></div>
    </div>
    <dialog.ConfirmDialog/>
    <toasts.ToastList/>
  </main>
}

fn run(command: Command) {
  match command {
    :undo => bench.go_back()
    :redo => bench.go_forward()
    :cancel => bench.cancel()
  }
}
