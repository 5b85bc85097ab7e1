// How much of the probability the ranges have to cover.
import ../bench
import ../ranges { Level }
import ../wording
import ./controls { Segmented }

// Reports use these, because they are one, two and three standard deviations of a normal curve.
const usual_levels: List<Level> = [683, 954, 997]

pub view LevelPicker() {
  <div class="level">
    <div class="level-title">
      <label for="level">"Probability to cover"</label>
      <output for="level">{wording.level(bench.level)}</output>
    </div>
    <input
      id="level"
      type="range"
      min="1"
      max="999"
      aria-valuetext={wording.level(bench.level)}
      value={bench.level}
      on.input={bench.preview(:level(value))}
      on.change={bench.settle()}
      on.pointerup={bench.settle()}
      on.pointercancel={bench.cancel()}
    />
    <Segmented
      aria-label="Usual probabilities"
      choices={usual_levels}
      chosen={bench.level}
      label={wording.level}
      on.choose={bench.make(:level(value))}
    />
  </div>
}
