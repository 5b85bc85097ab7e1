// How the survey is being looked at. Nothing here changes a date.
import ./bench
import ./calendar { Notation }
import ./gesture
import ./rounding { Rounding, Scale }
import ./timber { Timber }
import ./zoom { Zoom }

pub var notation = Notation.bc_ad
var report_rounding = Rounding.exact
var wants_to_shape = false
var chosen_zoom: Zoom? = none

// The pointer is some share of the way across the plot, from 0 to 1. The keyboard picks a year.
type Aim = across(F64) | at_year(Int)

var pointed: Aim? = none

// Only the table of all the dates and its copy are rounded.
pub live report_scale = Scale { notation: @notation, rounding: @report_rounding }

// A pasted curve is somebody's data, so it can't be shaped.
pub live is_shaping = @wants_to_shape and bench.pasted is none

pub live closeness: Zoom = if @is_shaping {
  :whole_curve
} else {
  @chosen_zoom else Zoom.usual_for(bench.calibration_curve)
}

live fitted = @closeness.frame(bench.calibration_curve, bench.findings, bench.current.selected)
pub live shown = gesture.active?.frame else @fitted

live is_busy = bench.is_previewing or @is_shaping

pub live tried_year: Int? = if @pointed is some(aim) and not @is_busy {
  match aim {
    :across(share) => @shown.year_at(share)
    :at_year(year) => year.clamp(@shown.youngest, @shown.oldest)
  }
} else {
  none
}

// How many rings of a timber are drawn, which leaves room to drag the innermost pin further in.
pub fn ring_count(timber: Timber) -> Int {
  if gesture.active is some(held) and held.start.timber == timber { return held.ring_count }
  innermost = bench.linked_in(timber).map(it => Int(it.ring)).max() else 0
  (innermost + 20).ceil_div(50) * 50
}

pub fn set_notation(notation: Notation) { @notation = notation }

pub fn set_rounding(chosen: Rounding) { @report_rounding = chosen }

pub fn set_shaping(is_on: Bool) { @wants_to_shape = is_on }

// With none, the length of the curve decides.
pub fn set_zoom(chosen: Zoom?) { (@chosen_zoom, @wants_to_shape) = (chosen, false) }

pub fn point_at(event: PointerEvent) { @pointed = :across(event.x / event.width) }

// Older years are to the left.
pub fn step_from(year: Int, event: KeyEvent) {
  (step, leap) = (if event.shift { 10 } else { 1 }, max(1, @shown.year_count() / 10))
  older = match event.key {
    "ArrowLeft" | "ArrowDown" => step
    "ArrowRight" | "ArrowUp" => -step
    "PageDown" => leap
    "PageUp" => -leap
    else => return
  }

  event.prevent_default()
  @pointed = :at_year(year + older)
}

pub fn stop_pointing() { @pointed = none }
