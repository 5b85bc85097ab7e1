// How much of the probability the ranges have to cover.
import ../bench
import ../ranges { Level }
import ../wording

// Reports use these, because they are one, two and three standard deviations of a normal curve.
const usual_levels: List<Level> = [683, 954, 997]

pub view LevelPicker() {
  <div class="level">
    <div class="level-title">
      <label for="level">"Probability to cover"</label>
      <output for="level">{wording.level(bench.level)}</output>
    </div>
    <input
      id="level"
      type="range"
      min="1"
      max="999"
      aria-valuetext={wording.level(bench.level)}
      value={bench.level}
      on.input={bench.preview(:level(value))}
      on.change={bench.settle()}
      on.pointerup={bench.settle()}
      on.pointercancel={bench.cancel()}
    />
    <div class="segmented" role="group" aria-label="Usual probabilities">
      for level in usual_levels {
        <button
          class="small"
          aria-pressed={level == bench.level}
          on.click={bench.make(:level(level))}
        >
          {wording.level(level)}
        </button>
      }
    </div>
  </div>
}
