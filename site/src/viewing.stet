// How the survey is being looked at. Nothing here changes a date.
import ./bench
import ./calendar { Notation }
import ./frame { Frame }
import ./gesture

pub var notation = Notation.bc_ad
var wants_to_shape = false

// A pasted curve is somebody's data, so it can't be shaped.
pub live is_shaping = @wants_to_shape and bench.pasted is none

// How far across the plot the pointer is, from 0 to 1.
var pointed: F64? = none

pub live tried_year: Int? = if @pointed is some(share)
    and not bench.is_previewing
    and not @is_shaping {
  @shown.year_at(share)
} else {
  none
}

pub live shown = gesture.active?.frame else @fitted

// How many rings of the timber are drawn, which leaves room to drag the innermost pin further in.
pub live ring_count: Int =
  gesture.active?.ring_count else ((@innermost_ring + 20).ceil_div(50) * 50)

live innermost_ring = bench.linked.map(it => Int(it.ring)).max() else 0

live fitted = Frame.around(
  bench.calibration_curve,
  bench.calibration_curve.oldest(),
  bench.calibration_curve.youngest,
  bench.samples,
)

pub fn set_notation(notation: Notation) { @notation = notation }

pub fn set_shaping(is_on: Bool) { @wants_to_shape = is_on }

pub fn point_at(event: PointerEvent) { @pointed = event.x / event.width }

pub fn stop_pointing() { @pointed = none }
