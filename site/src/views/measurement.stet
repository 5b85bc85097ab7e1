// The selected sample's measurement, as a bell on the age axis and a beam across the plot.
import icons { Icon }
import ../bench
import ../gesture { Grip }
import ../paths
import ../sample { max_age, max_error }
import ../viewing
import ./dragging { Draggable }

pub view Measurement() {
  live frame = viewing.shown
  live sample = bench.sample

  <div class="measurement">
    for sigmas in [2, 1] {
      <div
        class="beam"
        style.top="{@frame.y(F64(@sample.age + sigmas * @sample.error))}%"
        style.height="{@frame.height_of(F64(2 * sigmas * @sample.error))}%"
      ></div>
    }
    <svg class="layer bell" viewBox="0 0 100 100" preserveAspectRatio="none" aria-hidden="true">
      <path d={paths.bell(@frame, @sample)}/>
    </svg>
    <Draggable grip={:center} class="center" style.top="{@frame.y(F64(@sample.age))}%">
      <b>{@sample.measurement()}</b>
    </Draggable>
    <Handle grip={:upper_edge} label="Upper edge" age={@sample.age + 2 * @sample.error}/>
    <Handle grip={:center} label="Center" age={@sample.age}/>
    <Handle grip={:lower_edge} label="Lower edge" age={@sample.age - 2 * @sample.error}/>
  </div>
}

view Handle(grip: Grip, label: Str, age: Int) {
  is_center = grip == :center

  <Draggable
    grip={grip}
    class="handle"
    class.edge={not is_center}
    role="slider"
    tabindex="0"
    aria-label="{label} of the measurement"
    aria-orientation="vertical"
    aria-valuemin={if is_center { 0 } else { 1 }}
    aria-valuemax={if is_center { max_age } else { max_error }}
    aria-valuenow={if is_center { bench.sample.age } else { bench.sample.error }}
    aria-valuetext={bench.sample.measurement()}
    style.top="{viewing.shown.y(F64(age))}%"
  >
    if is_center { <Icon name={icons.chevrons_up_down}/> } else { "±" }
  </Draggable>
}
