// The selected sample's fields.
import ../bench

pub view SampleForm() {
  live sample = bench.sample

  <div class="fields" key={@sample.letter}>
    <input
      class="name"
      aria-label="Name"
      placeholder="Name or laboratory number"
      maxlength="60"
      value={@sample.name}
      on.change={bench.make(:name(value))}
    />
    <label>
      "Age, years BP"
      <input type="number" value={@sample.age} on.change={bench.make(:age(value))}/>
    </label>
    <label>
      "Uncertainty, ± 1σ"
      <input type="number" value={@sample.error} on.change={bench.make(:error(value))}/>
    </label>
  </div>
}
