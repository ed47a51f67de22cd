import ../customers/worked_example

fn replay(pool: Pool, moves: [Move] = []) -> List<Statement> {
  replay_pool(worked_example.lines(), moves, pool)
}

test "rollover carries a pool through the start of a busy summer" {
  // Cleo saves 2 GB a month until May, and then needs 8 GB more than her plan for three months.
  field = replay(:field)
  expect field.map(it => it.closing.available() / 1000) == [2, 4, 6, 8, 10, 2, 0, 0, 2, 4, 6, 8]
  expect field.map(it => it.overage) == [0, 0, 0, 0, 0, 0, 6000, 8000, 0, 0, 0, 0]
  expect field.all(it => it.expired == 0)
}

test "data expires at the end of the month after its grant, if it's still unused" {
  // January leaves 7 GB. February spends 5 GB of that, and none of its own 12 GB.
  office = replay(:office)
  expect office[..6].map(it => it.expired) == [0, 2000, 7000, 6500, 7500, 9000]
}

test "a line that joins half way through a month brings half its allowance and half its fees" {
  april = replay(:office)[3].load
  expect april == Load { granted: 13_500, demand: 5500, plan_fees: 55.50, pool_fees: 2.50 }
}

test "roaming is billed outside Office, and drawn from Global" {
  may = replay(:office)[4]
  expect (may.load.demand, may.load.roaming) == (6000, 2000)
  october = replay(:global)[9]
  expect (october.used, october.overage, october.load.roaming) == (12_000, 1000, 0)
}

test "a move recalculates the later months, and rollover stays in the pool that it was granted to" {
  moves = [Move { line_ids: [3], to: :pool(:office), from: 5 }]
  field = replay(:field, moves)
  expect field.map(it => it.expired) == [0, 0, 0, 0, 0, 0, 10_000, 0, 0, 0, 0, 0]
  office = replay(:office, moves)
  expect office[4..].map(it => it.expired) == [7500, 0, 0, 0, 2000, 11_000, 11_000, 11_000]
  expect (field + office).all(it => it.overage == 0)
}

test "a new plan brings its allowance from its month, and earlier data keeps its amount" {
  field = replay(:field, [Move { line_ids: [3], to: :plan(:standard), from: 10 }])
  expect field[9..].map(it => (it.opening.available(), it.load.granted, it.overage))
    == [(2000, 12_000, 0), (4000, 6000, 0), (0, 6000, 4000)]
  expect field[9..].map(it => it.load.plan_fees) == [38.00, 24.00, 24.00]
}

test "data from an old plan expires when it would have" {
  // Field keeps data for two more months, so the 10 GB left of May's 12 GB go at the end of July.
  field = replay(:field, [
    Move { line_ids: [3], to: :plan(:basic), from: 5 },
    Move { line_ids: [3], to: :pool(:office), from: 5 },
  ])
  expect field[5..8].map(it => it.expired) == [0, 10_000, 0]
}

test "a new plan is prorated for a line that joins half way through a month" {
  // Ada and Ben bring 12 GB for $48, and Eli brings 3 GB for $12.
  april = replay(:office, [Move { line_ids: [5], to: :plan(:standard), from: 0 }])[3].load
  expect april == Load { granted: 15_000, demand: 5500, plan_fees: 60.00, pool_fees: 2.50 }
}
