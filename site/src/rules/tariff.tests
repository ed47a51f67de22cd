test "a partial month is rounded down to a whole megabyte" {
  expect prorate(6000, 15, 3) == 3000
  expect prorate(6000, 15, 0) == 2903
  expect prorate(1000, 1, 1) == 35
  expect prorate(1000, 0, 1) == 0
}

test "data is priced to the nearest cent" {
  expect price(2500, 12.00) == 30.00
  expect price(1, 12.00) == 0.01
  expect price(1, 15.00) == 0.02
  expect price(0, 15.00) == 0.00
}
