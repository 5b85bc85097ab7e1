// The part of the curve that the chart shows. Positions are percentages of the plot, so the same
// numbers place an SVG path and an HTML label at any size. Time runs from left to right.
import ./calendar { Notation }
import ./curve { Curve }
import ./sample { Sample }

pub data Frame { oldest: Int, youngest: Int, low_age: Int, high_age: Int }
  where youngest <= oldest and low_age < high_age

// Shows these years, and enough ages for the curve there and for the samples' measurements.
pub fn Frame.around(curve: Curve, oldest: Int, youngest: Int, samples: [Sample]) -> Frame {
  require not samples.is_empty()

  var ages = samples.flat_map(it => [it.age - 2 * it.error, it.age + 2 * it.error])
  for year in max(youngest, curve.youngest)..=min(oldest, curve.oldest()) {
    ages.push(curve.at(year).age.to_int_clamped())
  }

  (low, high) = (ages.min() else 0, ages.max() else 0)

  // Rounding outward keeps the axis still through small changes.
  step = round_step(high - low, 20)
  Frame {
    oldest,
    youngest,
    low_age: (low - step / 2).floor_div(step) * step,
    high_age: (high + step / 2).ceil_div(step) * step,
  }
}

pub fn Frame.year_count(self) -> Int { @oldest - @youngest + 1 }

pub fn Frame.has(self, year: Int) -> Bool { @youngest <= year <= @oldest }

// Each year is a column with a left edge, a middle and a right edge.
pub fn Frame.left(self, year: Int) -> F64 { 100.0 * F64(@oldest - year) / F64(@year_count()) }

pub fn Frame.right(self, year: Int) -> F64 { @left(year - 1) }

pub fn Frame.x(self, year: Int) -> F64 { (@left(year) + @right(year)) / 2.0 }

pub fn Frame.y(self, age: F64) -> F64 { @height_of(F64(@high_age) - age) }

pub fn Frame.height_of(self, ages: F64) -> F64 { 100.0 * ages / F64(@high_age - @low_age) }

// `share` runs from 0 at the plot's left edge to 1 at its right.
pub fn Frame.year_at(self, share: F64) -> Int {
  @oldest - (share * F64(@year_count())).floor().to_int_clamped(0, @year_count() - 1)
}

// How many radiocarbon years a share of the plot's height stands for.
pub fn Frame.ages_in(self, share: F64) -> Int {
  (share * F64(@high_age - @low_age)).round().to_int_clamped()
}

pub fn Frame.age_ticks(self) -> List<Int> { round_numbers(@low_age, @high_age) }

// Returns the years that are round numbers in this notation, from the oldest.
pub fn Frame.year_ticks(self, notation: Notation) -> List<Int> {
  if notation == :before_present { return round_numbers(@youngest, @oldest).reversed() }

  // AD 1 stands in for the missing year zero.
  years =
    round_numbers(1949 - @oldest, 1950 - @youngest).map(it => calendar.from_signed(it) else 1949)
  var ticks = years.filter(year => @has(year))
  ticks.dedup()
  ticks
}

fn round_numbers(low: Int, high: Int) -> List<Int> {
  step = round_step(high - low, 8)
  first = low.ceil_div(step)
  List.filled_by(high.floor_div(step) - first + 1, i => (first + i) * step)
}

// The least of 1, 2, 5, 10, 20 and so on that crosses the span in at most `count` steps.
fn round_step(span: Int, count: Int) -> Int {
  var power = 1
  loop {
    for digit in [1, 2, 5] {
      if digit * power * count >= span { return digit * power }
    }

    power *= 10
  }
}
