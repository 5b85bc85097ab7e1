// The selected sample's measurement, as a bell on the age axis and a beam across the plot.
import ../bench
import ../paths
import ../viewing

pub view Measurement() {
  live frame = viewing.shown
  live sample = bench.sample

  <div class="measurement">
    for sigmas in [2, 1] {
      <div
        class="beam"
        style.top="{@frame.y(F64(@sample.age + sigmas * @sample.error))}%"
        style.height="{@frame.height_of(F64(2 * sigmas * @sample.error))}%"
      ></div>
    }
    <svg class="layer bell" viewBox="0 0 100 100" preserveAspectRatio="none" aria-hidden="true">
      <path d={paths.bell(@frame, @sample)}/>
    </svg>
    <div class="center" style.top="{@frame.y(F64(@sample.age))}%">
      <b>{@sample.measurement()}</b>
    </div>
  </div>
}
