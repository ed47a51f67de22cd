import ../customers/worked_example { ExampleMoves }

fn shares_after(moves: [Move]) -> List<Share> {
  lines = worked_example.lines()
  share_out(Year(lines, moves))
}

expect apportion(10, [1, 0, 1, 1]) == [3, 0, 3, 4]
expect apportion(0, [0, 0]) == [0, 0]

test "overage falls on the line that went over its own allowance" {
  shares = shares_after([Move { line_ids: [1], to: :pool(:field), from: 6 }])
  july = shares.filter(it => it.pool == :field and it.month == 6)
  expect july.map(it => (it.line_id, it.amounts.overage)) == [(1, 0), (3, 1000)]
}

test "data that expires after a line has moved is still that line's, in its old pool" {
  shares = shares_after([Move { line_ids: [3], to: :pool(:office), from: 5 }])
  july = shares.filter(it => it.pool == :field and it.month == 6)
  expect july.map(it => (it.line_id, it.amounts.expired)) == [(3, 10_000)]
}

test "overage is shared by that month's plans, and expired data by those that granted it" {
  // On 3 GB, Ben draws 1 GB more than he puts in, and Cleo draws 8 GB more.
  joined = shares_after([
    Move { line_ids: [2], to: :pool(:field), from: 7 },
    Move { line_ids: [2], to: :plan(:basic), from: 7 },
  ])
  august = joined.filter(it => it.pool == :field and it.month == 7)
  expect august.map(it => (it.line_id, it.amounts.overage)) == [(2, 1000), (3, 8000)]

  // The 2 GB that expire in February are January's, when Ada and Ben each put in 6 GB.
  smaller = shares_after([Move { line_ids: [1], to: :plan(:basic), from: 1 }])
  february = smaller.filter(it => it.month == 1 and it.pool == :office and it.amounts.expired > 0)
  expect february.map(it => (it.line_id, it.amounts.expired)) == [(1, 1000), (2, 1000)]
}

test "each statement's shares add up to it, after any moves" (drawn: ExampleMoves) {
  moves = drawn.list()
  shares = shares_after(moves)
  for it in Year(worked_example.lines(), moves).statements {
    var total = Amounts {}
    for part in shares {
      if part.pool == it.pool and part.month == it.month { total.add(part.amounts) }
    }

    expect (total.granted, total.used) == (it.load.granted, it.load.demand + it.load.roaming)
    expect (total.overage, total.charge, total.expired)
      == (it.overage, overage_charge(it), it.expired)
  }
}
