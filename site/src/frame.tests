import ./fixtures { line }

const century = Frame { oldest: 1999, youngest: 1900, low_age: 1800, high_age: 2200 }

test "older years are to the left, and greater ages are higher" {
  expect (century.left(1999), century.x(1999), century.right(1900)) == (0.0, 0.5, 100.0)
  expect (century.y(2200.0), century.y(1900.0)) == (0.0, 75.0)
}

test "pointing at a year's column finds that year" {
  year = each(1900..2000)
  expect century.year_at(century.x(year) / 100.0) == year
  expect (century.year_at(-0.5), century.year_at(1.0)) == (1999, 1900)
}

test "ticks are round in the notation that is shown, and skip the year zero" {
  expect century.year_ticks(:before_present) == [1980, 1960, 1940, 1920, 1900]
  expect century.year_ticks(:bc_ad).map(year => Notation.bc_ad.year(year))
    == ["40 BC", "20 BC", "AD 1", "AD 20", "AD 40"]
  expect Frame { ..century, oldest: 1951, youngest: 1948 }.year_ticks(:bc_ad)
    == [1951, 1950, 1949, 1948]
}

test "a frame makes room for a measurement that is off the curve" {
  frame = Frame.around(line(0.0), 1400, 1200, [Sample { letter: :a, age: 1900, error: 50 }])
  expect (frame.low_age, frame.high_age) == (1150, 2050)
}
