// SVG paths for the chart, each in a box that is 100 wide and 100 high.
import ./calibration { peak_weight }
import ./curve { Curve }
import ./frame { Frame }
import ./ranges { Odds, Range }
import ./sample { Sample }

// A path has about this many points at most, since no screen would show more.
const detail = 1500

fn point(x: F64, y: F64) -> Text { "{x.to_fixed(3)},{y.to_fixed(2)}" }

fn through(points: [Text]) -> Text {
  if points.is_empty() { "" } else { "M" + points.join(" ") }
}

fn stride(frame: Frame) -> Int { frame.year_count().ceil_div(detail) }

// Points along the curve from left to right, `sigmas` standard deviations above it.
fn along(frame: Frame, curve: Curve, oldest: Int, youngest: Int, sigmas: F64 = 0.0) -> List<Text> {
  from = min(oldest, min(frame.oldest, curve.oldest()))
  to = max(youngest, max(frame.youngest, curve.youngest))
  if from < to { return [] }
  List.filled_by((from - to).ceil_div(stride(frame)) + 1, i => {
    year = max(to, from - i * stride(frame))
    point(frame.x(year), frame.y(curve.at(year).age + sigmas * curve.at(year).error))
  })
}

pub fn curve_line(frame: Frame, curve: Curve, oldest: Int, youngest: Int) -> Text {
  through(along(frame, curve, oldest, youngest))
}

// The curve's own uncertainty, one standard deviation each way.
pub fn curve_band(frame: Frame, curve: Curve) -> Text {
  top = along(frame, curve, frame.oldest, frame.youngest, sigmas: 1.0)
  bottom = along(frame, curve, frame.oldest, frame.youngest, sigmas: -1.0)
  through(top + bottom.reversed())
}

// The area from a range's stretch of the curve down to the bottom of the plot.
pub fn shadow(frame: Frame, curve: Curve, range: Range) -> Text {
  (left, right) = (frame.left(range.oldest), frame.right(range.youngest))
  start: List<Text> = [point(left, 100.0), point(left, frame.y(curve.at(range.oldest).age))]
  end: List<Text> = [point(right, frame.y(curve.at(range.youngest).age)), point(right, 100.0)]
  through(start + along(frame, curve, range.oldest, range.youngest) + end)
}

// A measurement's normal curve, lying on its side against the left edge.
pub fn bell(frame: Frame, sample: Sample) -> Text {
  through(List.filled_by(81, i => {
    sigmas = F64(i - 40) / 10.0
    point(
      100.0 * (-0.5 * sigmas * sigmas).exp(),
      frame.y(F64(sample.age) + sigmas * F64(sample.error)),
    )
  }))
}

// How far down the box a weight's top is.
pub fn top_of(weight: Int, peak: Int) -> F64 { 100.0 - 100.0 * F64(weight) / F64(peak) }

// A bar for each year from `oldest` to `youngest`. Where several years share a bar it's as tall as
// the tallest of them, so that a narrow peak can't vanish.
pub fn bars(frame: Frame, odds: Odds, oldest: Int, youngest: Int, peak: Int = peak_weight) -> Text {
  from = max(youngest, max(frame.youngest, odds.youngest))
  to = min(oldest, min(frame.oldest, odds.youngest + odds.weights.size - 1))
  if to < from { return "" }
  var points: List<Text> = [point(frame.right(from), 100.0)], year = from
  for weights in odds.weights[from - odds.youngest..to - odds.youngest + 1].chunks(stride(frame)) {
    top = top_of(weights.max() else 0, peak)
    points.push(point(frame.right(year), top))
    year += weights.size
    points.push(point(frame.right(year), top))
  }

  points.push(point(frame.left(to), 100.0))
  through(points)
}
