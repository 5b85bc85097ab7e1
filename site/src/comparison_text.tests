test "a range of gaps is written from its nearer end, or from younger to older if it has both" {
  expect [
    (2, 36), (-158, -88), (-23, 11), (-1, 1), (0, 5), (-5, 0), (1, 1), (-1200, -1200), (0, 0),
  ].map(((least, most)) => span(least, most))
    == [
      "2–36 years older",
      "88–158 years younger",
      "from 23 years younger to 11 years older",
      "from 1 year younger to 1 year older",
      "0–5 years older",
      "0–5 years younger",
      "1 year older",
      "1200 years younger",
      "the same year",
    ]
}

test "a probability that would round to all or nothing is written as a bound" {
  expect [0.0, 0.049, 0.051, 99.949, 99.95, 100.0].map(share => percent(share, false))
    == ["<0.1%", "<0.1%", "0.1%", "99.9%", ">99.9%", ">99.9%"]
}
