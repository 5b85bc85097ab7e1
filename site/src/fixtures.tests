// Curves that are simple enough to calibrate by hand.
import ./calibration { Outcome }
import ./curve { Curve, Knot }

pub fn curve_through(rows: [(Int, F64, F64)]) -> Curve {
  Curve(rows.map(((year, age, error)) => Knot { year, age, error }))
}

pub fn spans(outcome: Outcome) -> List<(Int, Int)> {
  dating = outcome.dating() else return []
  dating.ranges.map(range => (range.youngest, range.oldest))
}

pub fn line(error: F64) -> Curve {
  curve_through([(1000, 1000.0, error), (2000, 2000.0, error)])
}

// This passes 1150 in the years 1150, 1250 and 1350.
pub fn zigzag() -> Curve {
  curve_through([
    (1000, 1000.0, 0.0), (1200, 1200.0, 0.0), (1300, 1100.0, 0.0), (1500, 1300.0, 0.0),
  ])
}
