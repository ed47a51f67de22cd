import ../customers/kestrel
import ../customers/worked_example
import ./replay { Year }

test "a pool that's exactly empty isn't dry until someone needs more" {
  // Field has 14 GB in July, and Cleo uses 2 GB a day from the 16th. The last goes on the 22nd.
  lines = worked_example.lines()
  year = Year(lines, [])
  july = year.statement(:field, 6)
  running = running_demand(lines, [], july)
  expect level_after(july, running[15]) == Level { rolled_over: 0, fresh: 12_000, overage: 0 }
  expect level_after(july, running[21]) == Level { rolled_over: 0, fresh: 0, overage: 0 }
  expect dry_day(july.supply(), running) == 22
}

test "each month's days end where its statement does" {
  lines = kestrel.lines()
  moves = [Move { line_ids: [1, 2, 21, 50, 120], to: :pool(:devices), from: 4 }]
  for statement in Year(lines, moves).statements {
    running = running_demand(lines, moves, statement)
    end = level_after(statement, running[running.size - 1])
    expect end.overage == statement.overage
    expect end.rolled_over + end.fresh == statement.expired + statement.closing.available()
    expect (dry_day(statement.supply(), running) is none) == (statement.overage == 0)
  }
}
