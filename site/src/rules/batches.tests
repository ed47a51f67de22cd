import ../customers/worked_example { ExampleMoves }
import ./bills { month_bill }
import ./calendar { Month, month_count }
import ./change_order { change_order }
import ./grouping { Move, Target }
import ./replay { Year }
import ./tariff { Plan, Pool }

const ada = 1
const ben = 2
const cleo = 3
const dev = 4
const eli = 5

fn move(line_id: Int, to: Target, from: Month) -> Move { Move { line_ids: [line_id], to, from } }

fn batched(moves: [Move]) -> List<Text> {
  in_batches(change_order(worked_example.lines().reversed(), moves)).map(batch => {
    rows = batch.rows.map(it => "{it.name} {it.month}")
    "{batch.setup.pool.name} {batch.setup.plan.name}: {rows.join(", ")}"
  })
}

expect batched([]) == []

test "a batch gathers rows from any month, and they go by month and then name" {
  expect batched([
    move(ben, :pool(:field), 2),
    move(ada, :pool(:field), 8),
    move(dev, :pool(:office), 5),
  ]) == ["field standard: Ben Okoro 2, Ada Moss 8", "office standard: Dev Rao 5"]
  expect batched([Move { line_ids: [dev, ben, ada], to: :pool(:field), from: 1 }])
    == ["field standard: Ada Moss 1, Ben Okoro 1, Dev Rao 1"]
}

test "batches that start together go by pool, and then by plan" {
  expect batched([
    move(ada, :pool(:devices), 3),
    move(ben, :plan(:plus), 3),
    move(cleo, :pool(:global), 3),
    move(dev, :plan(:basic), 3),
    move(eli, :pool(:field), 0),
  ])
    == [
      "office plus: Ben Okoro 3",
      "field basic: Eli Stone 3",
      "global basic: Dev Rao 3",
      "global plus: Cleo Park 3",
      "devices standard: Ada Moss 3",
    ]
}

test "a row never joins a batch above its line's earlier row, though other lines' rows still do" {
  moves = [move(dev, :pool(:office), 0), move(ada, :pool(:field), 0), move(ada, :pool(:office), 5)]
  expect batched(moves)
    == ["office standard: Dev Rao 0", "field standard: Ada Moss 0", "office standard: Ada Moss 5"]
  expect batched(moves + [move(eli, :plan(:standard), 9)]) == [
    "office standard: Dev Rao 0, Eli Stone 9",
    "field standard: Ada Moss 0",
    "office standard: Ada Moss 5",
  ]
}

test "a line that comes back to a pool has a batch for each stay" {
  expect batched([
    move(ada, :pool(:field), 0),
    move(ada, :pool(:global), 3),
    move(ada, :pool(:field), 6),
  ]) == ["field standard: Ada Moss 0", "global standard: Ada Moss 3", "field standard: Ada Moss 6"]
}

test "a line's second row joins a batch that's below its first" {
  expect batched([
    move(ada, :pool(:field), 0),
    move(ben, :pool(:global), 0),
    move(ada, :pool(:global), 6),
  ]) == ["field standard: Ada Moss 0", "global standard: Ben Okoro 0, Ada Moss 6"]
}

// A slow model, with one batch for each pool and plan.
fn gathered(order: [Change]) -> List<Batch> {
  var batches = List<Batch>()
  for month in 0..month_count {
    for pool in [Pool.office, :field, :global, :devices] {
      for plan in Plan.all.sorted_by(it => it.allowance) {
        rows = order.filter(it => it.now.pool == pool and it.now.plan == plan)
        if rows.first()?.month == month {
          batches.push(Batch { setup: Setup { pool, plan }, rows })
        }
      }
    }
  }

  batches
}

test "rows are wholly gathered unless that puts a line's months out of order" (
  drawn: ExampleMoves,
) {
  order = change_order(worked_example.lines(), drawn.list())
  model = gathered(order)
  keeps_months = worked_example.lines().all(line => {
    months = rows_in(model).filter(it => it.line_id == line.id).map(it => it.month)
    months == months.sorted()
  })

  expect (in_batches(order) == model) == keeps_months
}

test "someone who fills in the forms from the top gets the proposed bill" (drawn: ExampleMoves) {
  proposed = Year(worked_example.lines(), drawn.list())
  var entered = List<Move>()
  for batch in in_batches(change_order(proposed.lines.value, proposed.moves)) {
    for row in batch.rows {
      entered.push(move(row.line_id, :pool(batch.setup.pool), row.month))
      entered.push(move(row.line_id, :plan(batch.setup.plan), row.month))
    }
  }

  carried_out = proposed.regrouped(entered)
  for month in 0..month_count {
    expect month_bill(carried_out, month) == month_bill(proposed, month)
  }
}
