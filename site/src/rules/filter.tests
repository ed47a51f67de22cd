import ../customers/worked_example

fn tally_for(filter: Filter, pool: Pool? = none) -> Tally {
  lines = worked_example.lines()
  filter.tally(share_out(Year(lines, [])), pool: pool)
}

test "with no filter, everything is shown" {
  tally = tally_for(Filter {})
  expect (tally.shown.overage, tally.shown.charge) == (15_000, 228.00)
  expect tally.others == Amounts {}
}

test "a department's overage is set apart from the rest" {
  tally = tally_for(Filter { department: :field_service })
  expect (tally.shown.overage, tally.others.overage, tally.shown.expired) == (14_000, 1000, 0)
}

test "a line has to pass every part of the filter" {
  expect tally_for(Filter { band: :moderate, month: 4 }).shown.used == 9000
  expect tally_for(Filter { band: :moderate, month: 4 }, pool: :global).shown.used == 3000
  expect tally_for(Filter { band: :moderate, month: 4, department: :sales }).shown.used == 6000
  expect tally_for(Filter { band: :light, department: :sales }).shown == Amounts {}
}
