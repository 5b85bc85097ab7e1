import ./fixtures { line }

const four_years = Frame { oldest: 1003, youngest: 1000, low_age: 1000, high_age: 1010 }

test "each year has a bar of its own height" {
  odds = Odds { youngest: 1001, weights: [peak_weight, peak_weight / 4] }
  expect bars(four_years, odds, 1003, 1000)
    == "M75.000,100.00 75.000,0.00 50.000,0.00 50.000,75.00 25.000,75.00 25.000,100.00"
  expect bars(four_years, odds, 1002, 1002)
    == "M50.000,100.00 50.000,75.00 25.000,75.00 25.000,100.00"
  expect bars(four_years, Odds { ..odds, youngest: 5000 }, 5001, 5000) == ""
}

test "a peak of one year still shows among 50,000" {
  odds = Odds { youngest: 2000, weights: [1, 1, peak_weight, 1, 1] }
  expect bars(Frame { ..four_years, oldest: 51_000 }, odds, 51_000, 1000).contains(",0.00 ")
}

test "the curve, its band and a range's shadow follow the curve's ages" {
  expect curve_line(four_years, line(1.0), 1001, 900) == "M62.500,90.00 87.500,100.00"
  expect curve_band(four_years, line(1.0)).starts_with("M12.500,60.00 ")
  expect curve_band(four_years, line(1.0)).ends_with(" 12.500,80.00")
  expect shadow(four_years, line(1.0), Range { youngest: 1002, oldest: 1002, weight: 1 })
    == "M25.000,100.00 25.000,80.00 37.500,80.00 50.000,80.00 50.000,100.00"
}

test "a bell peaks at the measured age, and is 61% as tall one error away" {
  path = bell(four_years, Sample { letter: :a, age: 1004, error: 2 })
  expect path.contains(" 100.000,60.00 ") and path.contains(" 60.653,40.00 ")
}
