import ../rules/calendar { days_before, days_in, month_count }

test "there are 124 lines, each with its own id and name" {
  all = lines()
  expect Set.of(all.map(line => line.id)).size == 124
  expect Set.of(all.map(line => line.name)).size == 124
}

test "a line uses data only on the days when it's in service" {
  for line in lines() {
    for month in 0..month_count {
      expect line.usage[month].days.size == days_in(month)
      for day, use in line.usage[month].days {
        is_in_service = line.service.first <= days_before(month) + day <= line.service.last
        expect (use.home + use.roaming > 0) == is_in_service
      }
    }
  }
}
