// Wiggles in a Radiocarbon Date shows why one measurement can give several ranges of years.
import ./bench
import ./views/answer { Answer }
import ./views/chart { Chart }
import ./views/level_picker { LevelPicker }
import ./views/sample_form { SampleForm }
import ./views/toolbar { Toolbar }

view Page() {
  <main class="page sample-{bench.sample.letter.name}">
    <header class="masthead">
      <hgroup>
        <h1>"Wiggles in a Radiocarbon Date"</h1>
        <p>
          "The laboratory gives one precise number. Why does the calendar give several answers?"
        </p>
      </hgroup>
    </header>
    <div class="workbench">
      <section class="panel figure" aria-label="Calibration chart"><Toolbar/><Chart/></section>
      <div class="sidebar">
        <section class="panel" aria-label="Measurement"><SampleForm/><LevelPicker/></section>
        <Answer/>
      </div>
    </div>
  </main>
}
