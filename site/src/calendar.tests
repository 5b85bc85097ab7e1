test "1 BC is followed by AD 1" {
  expect Notation.bc_ad.year(1950) == "1 BC"
  expect Notation.bc_ad.year(1949) == "AD 1"
  expect from_signed(-1) == 1950 and from_signed(1) == 1949
  expect from_signed(0) is none
}

test "a span names each era once" {
  expect Notation.bc_ad.span(2700, 2650) == "751–701 BC"
  expect Notation.bc_ad.span(950, 0) == "AD 1000–1950"
  expect Notation.bc_ad.span(1959, 1940) == "10 BC–AD 10"
  expect Notation.before_present.span(2700, 2650) == "2700–2650 cal BP"
}

test "a span of one year is just that year" {
  expect Notation.bc_ad.span(2449, 2449) == "500 BC"
  expect Notation.before_present.span(2449, 2449) == "2449 cal BP"
}
