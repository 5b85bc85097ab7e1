// What a date means, for the claims in calibration.stet and linking.stet. Nothing here is built, and
// it calls none of the code that it judges, so that one slip can't change both.
import ./calibration { Reading }
import ./curve { Curve, Point }

// How many standard deviations a reading is from a point of the curve, squared.
pub spec fn squared_miss(reading: Reading, point: Point) -> F64 {
  (reading.age - point.age) * (reading.age - point.age) / variance(reading, point)
}

pub spec fn variance(reading: Reading, point: Point) -> F64 {
  reading.error * reading.error + point.error * point.error
}

// Some year of the curve is within four standard deviations.
pub spec fn is_near(curve: Curve, reading: Reading) -> Bool {
  any year in curve.youngest..=curve.oldest() { squared_miss(reading, curve.at(year)) <= 16.0 }
}

// Two of the readings are more rings apart than the curve's ends are years apart.
pub spec fn outspan(readings: [Reading], curve: Curve) -> Bool {
  any inner in readings {
    any outer in readings { inner.ring - outer.ring > curve.oldest() - curve.youngest }
  }
}
