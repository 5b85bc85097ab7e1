// A tab for each sample, and the selected one's fields.
import icons { Icon }
import widgets/tabs
import ../bench
import ../sample { max_age, max_error, max_ring }
import ../timber { Timber }
import ./typing { Field }

pub view SampleForm() {
  <div class="sample-tabs">
    <tabs.Tabs
      id="samples"
      aria-label="Samples"
      items={bench.samples.map(it => it.letter)}
      selected={bench.sample.letter}
      on.select={bench.select(value)}
    >
      view label(letter) {
        <span class="letter sample-{letter.name}">{letter.capital()}</span>
      }
    </tabs.Tabs>
    <button
      class="ghost small"
      aria-label="Add a sample"
      disabled={bench.current.free_letter() is none}
      on.click={bench.make(:add_sample)}
    >
      <Icon name={icons.plus}/>"Add"
    </button>
  </div>
  <tabs.Panel id="samples"><Fields/></tabs.Panel>
}

view Fields() {
  live sample = bench.sample

  <div class="fields" key={@sample.letter}>
    <div class="name">
      <Field
        id="name"
        aria-label="Name"
        placeholder="Name or laboratory number"
        maxlength="60"
        value={@sample.name}
        on.change={bench.make(:name(value))}
      />
      <button
        class="ghost icon"
        aria-label="Remove this sample"
        disabled={bench.samples.size == 1}
        on.click={bench.make(:remove_sample)}
      >
        <Icon name={icons.trash_2}/>
      </button>
    </div>
    <label>
      "Age, years BP"
      <Field
        id="age"
        type="number"
        required
        min="0"
        max={max_age}
        value={@sample.age}
        on.change={bench.make(:typed_age(value))}
      />
    </label>
    <label>
      "Uncertainty, ± 1σ"
      <Field
        id="error"
        type="number"
        required
        min="1"
        max={max_error}
        value={@sample.error}
        on.change={bench.make(:typed_error(value))}
      />
    </label>
    <label class="link-switch">
      <input
        type="checkbox"
        role="switch"
        checked={@sample.is_linked}
        on.change={bench.make(:link(checked))}
      />
      "Link by rings"
    </label>
    <label>
      "Rings from outside"
      <Field
        id="ring"
        type="number"
        required
        min="0"
        max={max_ring}
        value={@sample.ring}
        on.change={bench.make(:ring(value))}
      />
    </label>
    <select aria-label="Timber" value={@sample.timber} on.change={bench.make(:timber(value))}>
      for timber in Timber.all {
        <option value={timber.name}>{timber.label(bench.timber_names)}</option>
      }
    </select>
  </div>
}
