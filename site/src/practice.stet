// The practice curve is invented. From 900 to 200 BC it has the three features that students will
// meet on a real one: a steep stretch, a plateau and a reversal.
import json { Json }
import ./curve { Knot, Knots }

const youngest = 2150
const knot_spacing = 5
const knot_count = 141

// The radiocarbon age at every fifth knot, from the youngest.
const outline: List<F64> = [
  2100, 2120, 2160, 2185, 2170, 2215, 2280, 2335, 2365, 2330, 2255, 2215, 2245, 2310, 2375,
  2425, 2452, 2448, 2460, 2450, 2462, 2455, 2470, 2520, 2600, 2675, 2720, 2740, 2760,
]

const max_pull = 500
const reach = 40

// How large the wiggles are, as a percentage. At 0 the curve is a straight line.
pub type Wiggle = Int where 0 <= it <= 200
type Pull = Int where -max_pull <= it <= max_pull

// `pulls` says how far each knot has been dragged, in radiocarbon years.
pub data Shape { wiggle: Wiggle = 100, pulls: List<Pull> = List.filled(knot_count, 0) }
  where pulls.size == knot_count

pub Shape is Json

fn year_of(knot: Int) -> Int { youngest + knot * knot_spacing }

// The years at which the curve can be taken hold of, from the oldest.
pub fn handle_years() -> List<Int> { List.filled_by(outline.size, i => year_of(5 * i)).reversed() }

pub fn Shape.knots(self) -> Knots {
  List.filled_by(knot_count, i => {
    age = trend(i) + (wiggly_age(i) - trend(i)) * F64(@wiggle) / 100.0
    Knot { year: year_of(i), age: age.round() + F64(@pulls[i]), error: 12.0 }
  })
}

// Drags the curve up by `amount` at one year. Its neighbors follow less and less, and those that
// are `reach` years away stay where they are.
pub fn Shape.pull(edit self, year: Int, amount: Int) {
  for i in 0..knot_count {
    distance = (year_of(i) - year).abs()
    if distance >= reach { continue }
    share = (1.0 - (F64(distance) / F64(reach)).powi(2)).powi(2)
    moved = (F64(@pulls[i]) + F64(amount) * share).round()
    @pulls[i] = moved.to_int_clamped(-max_pull, max_pull)
  }
}

fn trend(knot: Int) -> F64 {
  outline[0] + (outline[outline.size - 1] - outline[0]) * F64(knot) / F64(knot_count - 1)
}

// A Catmull-Rom spline runs through the outline, and two small waves roughen it.
fn wiggly_age(knot: Int) -> F64 {
  (at, t) = (knot / 5, F64(knot % 5) / 5.0)
  (a, b, c, d) =
    (outline_near(at - 1), outline_near(at), outline_near(at + 1), outline_near(at + 2))
  bend = 2.0 * a - 5.0 * b + 4.0 * c - d + t * (3.0 * (b - c) + d - a)
  ripple = 5.0 * (F64(knot) * 0.9).sin() + 3.0 * (F64(knot) * 1.7).sin()
  b + 0.5 * t * (c - a + t * bend) + ripple
}

fn outline_near(index: Int) -> F64 { outline[index.clamp(0, outline.size - 1)] }
