// Dragging things up and down the chart.
import page
import ./bench
import ./frame { Frame }
import ./sample { Sample, max_age, max_error }
import ./survey { Edit }

// The edges of a measurement's beam are two standard deviations from its center.
pub type Grip = center | upper_edge | lower_edge

// A drag is measured from where it began, so nothing jumps when it's grabbed off center.
data Drag { grip: Grip, pointer: Int, start_y: F64, start: Sample, frame: Frame }

var drag: Drag? = none

// Undo, Escape or any other edit ends the preview, and the drag ends with it.
live active = if bench.is_previewing { @drag } else { none }

// The axes have to keep still under the pointer.
pub live held_frame = @active?.frame

pub fn grab(grip: Grip, event: PointerEvent, frame: Frame) {
  if event.button != 0 or @active is not none { return }
  bench.settle()
  @drag = Drag { grip, pointer: event.id, start_y: event.client_y, start: bench.sample, frame }
  bench.preview(moved_up(grip, bench.sample, 0))
}

pub fn follow(event: PointerEvent) {
  held = @active else return
  if event.id != held.pointer { return }
  plot = page.rect(".plot") else return
  ages = held.frame.ages_in((held.start_y - event.client_y) / plot.height)
  bench.preview(kept_in_view(moved_up(held.grip, held.start, ages), held.frame))
}

pub fn release(event: PointerEvent, keeps: Bool) {
  if @drag?.pointer != event.id { return }
  @drag = none
  if keeps { bench.settle() } else { bench.cancel() }
}

// The keys of a slider do what a drag does.
pub fn nudge(grip: Grip, event: KeyEvent) {
  steps = steps_for(event) else return
  event.prevent_default()
  bench.make(
    if grip == :center {
      moved_up(grip, bench.sample, steps)
    } else {
      moved_up(:upper_edge, bench.sample, 2 * steps)
    }
  )
}

pub fn steps_for(event: KeyEvent) -> Int? {
  size = if event.shift { 10 } else { 1 }
  match event.key {
    "ArrowUp" | "ArrowRight" => size
    "ArrowDown" | "ArrowLeft" => -size
    else => none
  }
}

fn moved_up(grip: Grip, start: Sample, ages: Int) -> Edit {
  match grip {
    :center => :age((start.age + ages).clamp(0, max_age))
    :upper_edge => :error((start.error + ages / 2).clamp(1, max_error))
    :lower_edge => :error((start.error - ages / 2).clamp(1, max_error))
  }
}

fn kept_in_view(change: Edit, frame: Frame) -> Edit {
  :age(age) = change else return change
  :age(Int(age).clamp(frame.low_age, frame.high_age))
}
