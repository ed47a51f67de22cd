import ../arranged_order { arrange }
import ../change_order_csv { change_order_csv }
import ../customers/kestrel
import ../customers/worked_example
import ./bills { month_bill }
import ./samples { Sample }

fn rows(moves: [Move], lines: [Line] = worked_example.lines()) -> List<Text> {
  change_order_csv(arrange(change_order(lines, moves), :month)).lines()[1..].map(row => "{row}")
}

test "the order gives the net result, with a pool and a plan in one row" {
  moves = [
    Move { line_ids: [3], to: :pool(:office), from: 0 },
    Move { line_ids: [3], to: :plan(:standard), from: 0 },
    Move { line_ids: [3], to: :plan(:plus), from: 5 },
  ]
  expect rows(moves) == [
    "January,Cleo Park,Field service,Field,Office,12 GB,6 GB",
    "June,Cleo Park,Field service,Office,Office,6 GB,12 GB",
  ]
  expect rows(moves[1..] + [Move { line_ids: [3], to: :plan(:plus), from: 0 }]) == []
}

test "a change before a line joins is dated to its joining month, against how it was billed" {
  early = Move { line_ids: [5], to: :plan(:standard), from: 0 }
  expect rows([early]) == ["April,Eli Stone,Finance,Office,Office,3 GB,6 GB"]
  expect rows([early, Move { line_ids: [5], to: :plan(:plus), from: 3 }])
    == ["April,Eli Stone,Finance,Office,Office,3 GB,12 GB"]
  expect rows([early, Move { line_ids: [5], to: :plan(:basic), from: 2 }]) == []
}

test "a change in a line's last month has a row, and one after it leaves has none" {
  // Wes is in service from May 27 to October 9.
  wes = kestrel.lines().filter(line => line.name == "Wes Lindqvist")
  expect rows([Move { line_ids: [wes[0].id], to: :pool(:global), from: 9 }], lines: wes)
    == ["October,Wes Lindqvist,Field service,Field,Global,3 GB,3 GB"]
  expect rows([Move { line_ids: [wes[0].id], to: :pool(:global), from: 10 }], lines: wes) == []
}

test "rows go by month, and then by name" {
  order = change_order(worked_example.lines().reversed(), [
    Move { line_ids: [1], to: :pool(:devices), from: 9 },
    Move { line_ids: [2, 4, 5], to: :pool(:devices), from: 1 },
  ])
  expect order.map(it => "{it.month} {it.name}")
    == ["1 Ben Okoro", "1 Dev Rao", "3 Eli Stone", "9 Ada Moss"]
}

test "someone who enters just what each row changes gets the proposed bill" (sample: Sample) {
  proposed = sample.year()
  var entered = List<Move>()
  for row in change_order(proposed.lines.value, proposed.moves) {
    line = proposed.lines[row.line_id]
    expect row.was == setup_of(line, row.month, entered) and row.was != row.now
    if row.now.pool != row.was.pool {
      entered.push(Move { line_ids: [line.id], to: :pool(row.now.pool), from: row.month })
    }

    if row.now.plan != row.was.plan {
      entered.push(Move { line_ids: [line.id], to: :plan(row.now.plan), from: row.month })
    }
  }

  carried_out = proposed.regrouped(entered)
  for month in 0..month_count {
    expect month_bill(carried_out, month) == month_bill(proposed, month)
  }
}
