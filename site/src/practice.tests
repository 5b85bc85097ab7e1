import ./curve { Curve }

test "the practice curve passes 2290 three times" {
  knots = Shape {}.knots()
  var crossings = 0
  for i in 1..knots.size {
    if (knots[i - 1].age < 2290.0) != (knots[i].age < 2290.0) { crossings += 1 }
  }

  expect crossings == 3
}

test "with no wiggle the curve is a straight line" {
  curve = Curve(Shape { wiggle: 0 }.knots())
  expect [2150, 2325, 2500, 2850].map(year => curve.at(year).age)
    == [2100.0, 2265.0, 2430.0, 2760.0]
}

test "a pull fades with distance, and leaves the rest of the curve alone" {
  var shape = Shape {}
  shape.pull(2500, 64)
  (before, after) = (Curve(Shape {}.knots()), Curve(shape.knots()))
  moves = [2150, 2460, 2480, 2500, 2520, 2540].map(year => after.at(year).age - before.at(year).age)
  expect moves == [0.0, 0.0, 36.0, 64.0, 36.0, 0.0]
}

test "no pull or wiggle breaks the curve" (wiggle: Wiggle, offset: u8, amount: i32) {
  var shape = Shape { wiggle }
  shape.pull(2100 + 4 * Int(offset), amount)
  expect Curve(shape.knots()).oldest() == 2850
}
