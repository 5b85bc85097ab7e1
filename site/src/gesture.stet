// Dragging things on the chart and along a timber.
import page
import ./bench
import ./frame { Frame }
import ./practice { Shape }
import ./sample { Letter, Sample, max_age, max_error, max_ring }
import ./survey { Edit }
import ./viewing

// The edges of a measurement's beam are two standard deviations from its center.
pub type Grip = center | upper_edge | lower_edge | pin(Letter) | dot(year: Int, age: Int)

// A drag is measured from where it began, so nothing jumps when it's grabbed off center. It keeps
// the scales that it began with, so that they stay still under the pointer.
pub data Drag {
  grip: Grip,
  pointer: Int,
  x: F64,
  y: F64,
  start: Sample,
  frame: Frame,
  ring_count: Int,
}

var drag: Drag? = none

// A run of arrow presses on one dot is measured from where it began too. If each press pulled the
// curve afresh, its neighbors' shares would round to all or nothing, and build a step.
data Presses { year: Int, start: Shape, amount: Int = 0 }

fn Presses.shape(self) -> Shape {
  var pulled = @start
  pulled.pull(@year, @amount)
  pulled
}

var presses: Presses? = none

// Undo, Escape or any other edit ends the preview, and the drag ends with it.
pub live active = if bench.is_previewing { @drag } else { none }

// What was held may have gone from the page, and then it's never heard to be let go.
task forget_drag {
  run while not bench.is_previewing

  @drag = none
}

pub fn grab(grip: Grip, event: PointerEvent) {
  if event.button != 0 or @active is not none { return }
  take_hold(grip)
  @drag = Drag {
    grip,
    pointer: event.id,
    x: event.client_x,
    y: event.client_y,
    start: bench.sample,
    frame: viewing.shown,
    ring_count: viewing.ring_count(bench.sample.timber),
  }

  bench.preview(increased(grip, bench.sample, 0))
}

pub fn follow(event: PointerEvent) {
  held = @active else return
  if event.id != held.pointer { return }
  amount = distance(held, event) else return
  bench.preview(increased(held.grip, held.start, amount))
}

pub fn release(event: PointerEvent, keeps: Bool) {
  if @drag?.pointer != event.id { return }
  @drag = none
  if keeps { bench.settle() } else { bench.cancel() }
}

// The arrow keys do what a drag does.
pub fn nudge(grip: Grip, event: KeyEvent) {
  size = if event.shift { 10 } else { 1 }

  // Rings are counted from the right.
  rightward = if grip is :pin(_) { -size } else { size }
  amount = match event.key {
    "ArrowUp" => size
    "ArrowDown" => -size
    "ArrowRight" => rightward
    "ArrowLeft" => -rightward
    else => return
  }

  event.prevent_default()
  take_hold(grip)
  if grip is :dot(year, _) {
    press_dot(year, amount)
  } else {
    bench.make(increased(grip, bench.sample, amount))
  }
}

// A run ends at another dot, or when anything else changes the curve.
fn press_dot(year: Int, amount: Int) {
  var so_far = Presses { year, start: bench.shape }
  if @presses is some(last) and last.year == year and last.shape() == bench.shape { so_far = last }
  so_far.amount += amount
  @presses = so_far
  bench.make(:reshape(so_far.shape()))
}

fn take_hold(grip: Grip) {
  bench.settle()
  if grip is :pin(letter) { bench.select(letter) }
}

// How much the pointer has added to what it holds. Only an edge can leave the picture.
fn distance(held: Drag, event: PointerEvent) -> Int? {
  (start, frame) = (held.start, held.frame)
  ages = frame.ages_in((held.y - event.client_y) / (try page.rect(".plot")).height)
  match held.grip {
    :center => ages.clamp(frame.low_age - start.age, frame.high_age - start.age)
    :upper_edge => ages / 2
    :lower_edge => -ages / 2
    :dot(_, age) => ages.clamp(frame.low_age - age, frame.high_age - age)
    :pin(_) => {
      // Every timber's slice is as wide as the first.
      rings = F64(held.ring_count) * (held.x - event.client_x) / (try page.rect(".timber")).width
      rings.round().to_int_clamped(-start.ring, held.ring_count - start.ring)
    }
  }
}

fn increased(grip: Grip, start: Sample, amount: Int) -> Edit {
  match grip {
    :center => :age((start.age + amount).clamp(0, max_age))
    :upper_edge | :lower_edge => :error((start.error + amount).clamp(1, max_error))
    :dot(year, _) => :pull(year, amount)
    :pin(_) => :ring((start.ring + amount).clamp(0, max_ring))
  }
}
