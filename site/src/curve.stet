// A calibration curve says what radiocarbon age the wood of each calendar year measures today.
import json { Json }

// Radiocarbon reaches back about 55,000 years, so these limits leave room for any real curve.
pub type Year = Int where -1000 <= it <= 100_000
pub type CurveAge = F64 where -10_000.0 <= it <= 100_000.0
pub type CurveError = F64 where 0.0 <= it <= 10_000.0

// One row of a published curve. `error` is one standard deviation.
pub data Knot { year: Year, age: CurveAge, error: CurveError }
pub Knot is Json

pub type Knots = List<Knot>
  where it.size >= 2 and every i in 1..it.size { it[i - 1].year < it[i].year }

pub data Point { age: F64, error: F64 }

// `points[i]` belongs to the year `youngest + i`.
pub type Curve { pub readonly youngest: Int, points: List<Point> }
  claim -1000 <= @youngest < @youngest + @points.size - 1 <= 100_000

// Fills in the years between the knots along straight lines.
pub fn Curve.new(knots: Knots) -> Curve {
  // It has every year from the first knot to the last, and no others.
  claim result.youngest == knots[0].year and result.oldest() == knots[knots.size - 1].year

  var points: List<Point> = [Point { age: knots[0].age, error: knots[0].error }]
  for i in 1..knots.size {
    (from, to) = (knots[i - 1], knots[i])
    gap = to.year - from.year
    for step in 1..=gap {
      share = F64(step) / F64(gap)
      points.push(Point {
        age: from.age + (to.age - from.age) * share,
        error: from.error + (to.error - from.error) * share,
      })
    }
  }

  Curve { youngest: knots[0].year, points }
}

pub fn Curve.oldest(self) -> Int { @youngest + @points.size - 1 }

pub fn Curve.has(self, year: Int) -> Bool { @youngest <= year <= @oldest() }

pub fn Curve.at(self, year: Int) -> Point {
  require @has(year)

  @points[year - @youngest]
}
