import ./samples { one_day }

test "a line is in service on its first day and its last" {
  // This runs from February 15 to April 10.
  service = Service { first: 45, last: 99 }
  expect [0, 1, 2, 3, 4].map(month => service.days_during(month)) == [0, 14, 31, 10, 0]
}

test "every day of service falls in exactly one month" {
  (first, last) = each((0, 364), (0, 0), (364, 364), (30, 31), (58, 300))
  var days = 0
  for month in 0..month_count { days += Service { first, last }.days_during(month) }
  expect days == last - first + 1
}

test "roaming comes out of a pool only if the pool covers it" {
  use = Use { home: 70, roaming: 5 }
  expect (use.drawn_from(:global), use.billed_outside(:global)) == (75, 0)
  expect (use.drawn_from(:office), use.billed_outside(:office)) == (70, 5)
}

test "a line can use data on its first and last days, but not a day earlier or later" {
  service = Service { first: 45, last: 99 }
  use = each(Use { home: 1 }, Use { roaming: 1 })
  (month, day, is_allowed) = each((1, 13, false), (1, 14, true), (3, 9, true), (3, 10, false))
  expect service.allows(one_day(month, day, use)[month], month) == is_allowed
}

test "a line can't have a month with a day too few or too many" {
  days = each(27, 28, 29)
  expect Service {}.allows(Usage(List.filled(days, Use {})), 1) == (days == 28)
}
