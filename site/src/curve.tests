import ./model

test "years between uneven knots lie on straight lines" {
  curve = Curve([
    Knot { year: 100, age: 200.0, error: 10.0 },
    Knot { year: 104, age: 240.0, error: 18.0 },
    Knot { year: 106, age: 210.0, error: 18.0 },
  ])

  expect (curve.youngest, curve.oldest()) == (100, 106)
  expect curve.at(100) == Point { age: 200.0, error: 10.0 }
  expect curve.at(101) == Point { age: 210.0, error: 12.0 }
  expect curve.at(104) == Point { age: 240.0, error: 18.0 }
  expect curve.at(105) == Point { age: 225.0, error: 18.0 }
  expect curve.has(106) and not curve.has(107) and not curve.has(99)
}

test "every year of a curve is where the plain model puts it" (seed: u64) {
  (knots, _) = model.invent(seed, 0)
  curve = Curve(knots)
  for year in 990..1410 {
    plain = model.point_on(knots, year)
    expect curve.has(year) == (plain is not none)
    point = plain else continue
    expect (curve.at(year).age - point.age).abs() < 1e-9
    expect (curve.at(year).error - point.error).abs() < 1e-9
  }
}
