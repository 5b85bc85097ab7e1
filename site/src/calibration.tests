import ./fixtures { curve_through, line, spans, zigzag }
import ./model

test "on a straight curve, the range is two combined standard deviations each way" {
  // The errors combine to 50. Of a normal curve, ±99.5 holds 95.34%, and one more year 95.45%.
  outcome = date(line(30.0), [Reading { age: 1500.0, error: 40.0 }], 954)
  expect spans(outcome) == [(1401, 1600)]
  expect outcome is :dated(Dating {
    best_year: 1500,
    marks: Marks { is_cut_off: false, is_poor_fit: false, .. },
    ..,
  })
}

test "a precise reading has a range at each crossing, and a vague one has a single range" {
  // With an error of 5, ±4.5 holds 63.3% and ±5.5 holds 72.9%.
  expect spans(date(zigzag(), [Reading { age: 1150.0, error: 5.0 }], 729))
    == [(1145, 1155), (1245, 1255), (1345, 1355)]
  expect spans(date(zigzag(), [Reading { age: 1150.0, error: 50.0 }], 954)).size == 1
}

test "of two exact matches, the one where the curve is less certain is less probable" {
  curve = curve_through([(0, 500.0, 0.0), (1, 500.0, 40.0)])
  dating = date(curve, [Reading { age: 500.0, error: 30.0 }], 954).dating() else panic("undated")
  expect dating.odds.weights == [1_000_000_000, 600_000_000]
}

test "a second ring picks out the crossing where the curve runs backward" {
  readings = [Reading { age: 1150.0, error: 5.0 }, Reading { age: 1120.0, error: 5.0, ring: 30 }]
  expect spans(date(zigzag(), readings, 960)) == [(1243, 1257)]
}

test "a reading near the curve's end is flagged, and one beyond it isn't dated" {
  expect date_on_line(1010.0)
    is :dated(Dating { marks: Marks { is_cut_off: true, is_poor_fit: false, .. }, .. })
  expect date_on_line(2039.0)
    is :dated(Dating { marks: Marks { is_cut_off: true, is_poor_fit: true, .. }, .. })
  expect date_on_line(2041.0) == :off_curve
}

fn date_on_line(age: F64) -> Outcome { date(line(0.0), [Reading { age, error: 10.0 }], 954) }

fn date_pair(ring: Int) -> Outcome {
  date(
    line(0.0),
    [Reading { age: 1200.0, error: 10.0 }, Reading { age: 1200.0, error: 10.0, ring }],
    954,
  )
}

test "rings that disagree are flagged, and rings that outspan the curve aren't dated" {
  // Each misses by half the gap, so chi-squared is 3.38 for 26 rings and 3.92 for 28.
  expect date_pair(26)
    is :dated(Dating { best_year: 1187, marks: Marks { is_poor_fit: false, .. }, .. })
  expect date_pair(28) is :dated(Dating { marks: Marks { is_poor_fit: true, .. }, .. })
  expect date_pair(1000)
    is :dated(Dating { best_year: 1000, marks: Marks { is_poor_fit: true, .. }, .. })
  expect date_pair(1001) == :longer_than_curve
}

test "each poor-fit limit is the 5% point of chi-squared, to two decimals" {
  count = each(1..=12)
  (limit, freedom) = (tolerable_misfit(count), max(1, count - 1))
  expect model.chance_of_exceeding(limit - 0.005, freedom) > 0.05
  expect model.chance_of_exceeding(limit + 0.005, freedom) < 0.05
}

test "a fit turns poor at the published limit, whichever reading is the one that misses" {
  count = each(1..=12)
  (odd_one, direction) = (each(0..count), each(-1.0, 1.0))
  published = [
    3.841, 3.841, 5.991, 7.815, 9.488, 11.070, 12.592, 14.067, 15.507, 16.919, 18.307, 19.675,
  ][count - 1]
  for (chi_squared, is_poor) in [(published - 0.01, false), (published + 0.01, true)] {
    // The errors combine to 50, and on a flat curve no year can hide the miss.
    var readings = List.filled_by(count, i => Reading { age: 500.0, error: 40.0, ring: 3 * i })

    // A miss of over 16 is off the curve, so the next reading takes whatever is too much for one.
    most = min(chi_squared, 15.9)
    readings[odd_one].age += direction * 50.0 * most.sqrt()
    readings[(odd_one + 1) % count].age += direction * 50.0 * (chi_squared - most).sqrt()
    outcome = date(curve_through([(0, 500.0, 30.0), (50, 500.0, 30.0)]), readings, 954)
    expect outcome.dating()?.marks.is_poor_fit == is_poor
  }
}

test "either end of the curve cuts a date off once it's over a twentieth as likely as the best" {
  // A normal density falls to a twentieth at 2.448 standard deviations.
  (end, inward) = each((1000.0, 1.0), (2000.0, -1.0))
  expect date_on_line(end + inward * 24.45).dating()?.marks.is_cut_off == true
  expect date_on_line(end + inward * 24.55).dating()?.marks.is_cut_off == false
}

test "either end of the curve cuts a date off once a range reaches it" {
  // At 99.9% a range runs 3.3 standard deviations each way, or 3.1 if one side is missing.
  (end, inward) = each((1000.0, 1.0), (2000.0, -1.0))
  for (distance, is_cut_off) in [(30.0, true), (35.0, false)] {
    outcome = date(line(0.0), [Reading { age: end + inward * distance, error: 10.0 }], 999)
    expect outcome.dating()?.marks.is_cut_off == is_cut_off
  }
}

test "a timber is cut off where its innermost or its outermost sample meets the curve's end" {
  // Two errors of 10 combine to 7.07, so a twentieth is 17.3 years away.
  (year, is_cut_off) = each((1017, true), (1018, false), (1882, false), (1883, true))
  readings = [130, 30].map(ring => Reading { age: F64(year - 30 + ring), error: 10.0, ring })
  dating = date(line(0.0), readings, 954).dating() else panic("undated")
  expect (dating.best_year, dating.marks.is_cut_off) == (year - 30, is_cut_off)
}

test "a reading is dated as far as four combined standard deviations from either end" {
  (end, outward) = each((1000.0, -1.0), (2000.0, 1.0))
  expect date(line(30.0), [Reading { age: end + outward * 200.0, error: 40.0 }], 954) is :dated(_)
  expect date(line(30.0), [Reading { age: end + outward * 200.1, error: 40.0 }], 954) == :off_curve
}

test "two readings' weights are the product of their normal densities" (a: u8, b: u8, ring: u8) {
  curve = curve_through([(1000, 1000.0, 5.0), (1200, 1260.0, 40.0), (1400, 1100.0, 10.0)])
  readings = [
    Reading { age: 1000.0 + F64(a), error: 20.0 },
    Reading { age: 1000.0 + F64(b), error: 35.0, ring },
  ]
  products = List.filled_by(
    401 - Int(ring),
    i => density(readings[0], curve.at(1000 + i)) * density(readings[1], curve.at(1000 + i + ring)),
  )
  best = products.max() else panic("there are no years")
  dating = date(curve, readings, 954).dating() else panic("undated")
  for i, product in products {
    weight = dating.odds.weights.get(1000 + i - dating.odds.youngest) else 0
    expect (F64(weight) - 1e9 * product / best).abs() < 0.51
  }
}

fn density(reading: Reading, point: Point) -> F64 {
  sigma = reading.error.hypot(point.error)
  (-((reading.age - point.age) / sigma).powi(2) / 2.0).exp() / sigma
}
