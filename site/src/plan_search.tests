fn numbers(search: Str) -> List<Int?> { named_plans(search).map(it => it.gigabytes) }

test "a plan is named by a whole number and GB, wherever they come" {
  for search in ["3 GB", "3gb", "03 Gb", "sales 3 gb plan", "tablet 12 3 gb", "(billed on 3 gb)"] {
    expect numbers(search) == [3]
  }

  expect numbers("3gb, 12 gb") == [3, 12]
  expect numbers("99999999999999999999 gb") == [none]
}

test "anything else is left to the table" {
  for search in ["", "3", "gb", "gb 3", "3 g", "3 gbs", "3 sales gb", "1.5 gb", "-3 gb", "é3gb"] {
    expect numbers(search) == []
  }
}
