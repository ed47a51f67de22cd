fn balance_of(grants: [Megabytes]) -> Balance {
  var balance = Balance()
  for amount in grants { balance.grant(amount) }
  balance
}

test "the oldest allowance is spent first" {
  var balance = balance_of([100, 200, 300])
  expect balance.spend(150) == 0
  expect balance.lots == [0, 150, 300]
}

test "demand beyond the allowance is overage, and isn't counted as allowance used" {
  var balance = balance_of([100, 200])
  expect balance.spend(301) == 1
  expect (balance.used, balance.available()) == (300, 0)
}

test "only lots that have outlived the rollover expire" {
  var balance = balance_of([100, 200, 300])
  expect balance.expire(3) == 0
  expect balance.expire(2) == 100
  expect balance.expire(2) == 0
  expect balance.expire(0) == 500
  expect (balance.granted, balance.expired, balance.available()) == (600, 600, 0)
}
