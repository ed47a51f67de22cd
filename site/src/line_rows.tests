import ./rules/bills { year_bill }
import ./rules/change_order { change_order }
import ./rules/samples { Sample }
import ./rules/shares { share_out }

// The proofs cover only calls that return, so this also shows that sharing out doesn't panic.
test "the table's columns add up to the year, for any lines and moves" (sample: Sample) {
  year = sample.year()
  rows = line_rows(year.lines.value, year.moves, share_out(year), Filter {})
  expect rows.sum(row => row.charge) == year_bill(year).overage
  expect rows.sum(row => row.expired) == year.statements.sum(it => it.expired)
  for row in rows {
    expect row.granted == row.months.sum(it => it.granted)
    expect row.used == year.lines[row.id].usage.sum(it => it.total.home + it.total.roaming)
  }
}

test "a row's departures are its line's changes of pool in the order, for any moves" (
  sample: Sample,
) {
  year = sample.year()
  order = change_order(year.lines.value, year.moves)
  for row in line_rows(year.lines.value, year.moves, share_out(year), Filter {}) {
    own = order.filter(it => it.line_id == row.id and it.was.pool != it.now.pool)
    expect row.departures == own.map(it => Departure { pool: it.was.pool, month: it.month })
  }
}

test "each month's bars add up to what its pools were granted, and were asked for" (
  sample: Sample,
) {
  year = sample.year()
  rows = line_rows(year.lines.value, year.moves, share_out(year), Filter {})
  for month in 0..month_count {
    loads = year.statements.filter(it => it.month == month).map(it => it.load)
    expect rows.sum(row => row.months[month].granted) == loads.sum(it => it.granted)
    expect rows.sum(row => row.months[month].drawn) == loads.sum(it => it.demand)
  }
}
