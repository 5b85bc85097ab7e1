test "years between uneven knots lie on straight lines" {
  curve = Curve([
    Knot { year: 100, age: 200.0, error: 10.0 },
    Knot { year: 104, age: 240.0, error: 18.0 },
    Knot { year: 106, age: 210.0, error: 18.0 },
  ])

  expect (curve.youngest, curve.oldest()) == (100, 106)
  expect curve.at(100) == Point { age: 200.0, error: 10.0 }
  expect curve.at(101) == Point { age: 210.0, error: 12.0 }
  expect curve.at(104) == Point { age: 240.0, error: 18.0 }
  expect curve.at(105) == Point { age: 225.0, error: 18.0 }
  expect curve.has(106) and not curve.has(107) and not curve.has(99)
}
