// How the survey is being looked at. Nothing here changes a date.
import ./bench
import ./calendar { Notation }
import ./gesture
import ./zoom { Zoom }

pub var notation = Notation.bc_ad
var wants_to_shape = false
var chosen_zoom: Zoom? = none

// How far across the plot the pointer is, from 0 to 1.
var pointed: F64? = none

// A pasted curve is somebody's data, so it can't be shaped.
pub live is_shaping = @wants_to_shape and bench.pasted is none

pub live closeness: Zoom = if @is_shaping {
  :whole_curve
} else {
  @chosen_zoom else Zoom.usual_for(bench.calibration_curve)
}

live fitted = @closeness.frame(bench.calibration_curve, bench.findings, bench.current.selected)
pub live shown = gesture.active?.frame else @fitted

live is_busy = bench.is_previewing or @is_shaping

pub live tried_year: Int? = if @pointed is some(share) and not @is_busy {
  @shown.year_at(share)
} else {
  none
}

live innermost_ring = bench.linked.map(it => Int(it.ring)).max() else 0

// How many rings of the timber are drawn, which leaves room to drag the innermost pin further in.
pub live ring_count: Int =
  gesture.active?.ring_count else ((@innermost_ring + 20).ceil_div(50) * 50)

pub fn set_notation(notation: Notation) { @notation = notation }

pub fn set_shaping(is_on: Bool) { @wants_to_shape = is_on }

// With none, the length of the curve decides.
pub fn set_zoom(chosen: Zoom?) { (@chosen_zoom, @wants_to_shape) = (chosen, false) }

pub fn point_at(event: PointerEvent) { @pointed = event.x / event.width }

pub fn stop_pointing() { @pointed = none }
