// The net result of a proposal, line by line, for whoever enters it at the carrier.
import fields
import ./bills { bills_go_by_months_in_service, year_bill }
import ./calendar { Month, days_before, month_count }
import ./grouping { Move, are_alike_in_service, plan_of, plan_under, pool_of, pool_under }
import ./lines { Department, Line, is_in_service }
import ./replay { Year }
import ./tariff { Plan, Pool }

part proofs/change_order

pub data Setup { pool: Pool, plan: Plan }
pub Setup is fields.Fields

// One row of the order. The line goes from `was` to `now` in this month.
pub data Change {
  month: Month,
  line_id: Int,
  name: Text,
  department: Department,
  was: Setup,
  now: Setup,
}

pub Change is fields.Fields

spec fn setup_under(line: Line, month: Int, moves: [Move]) -> Setup {
  Setup { pool: pool_under(line, month, moves), plan: plan_under(line, month, moves) }
}

// What a line had in its previous month of service, or else how it was billed.
spec fn setup_before(line: Line, month: Month, moves: [Move]) -> Setup {
  if month > 0 and is_in_service(line, month - 1) { return setup_under(line, month - 1, moves) }
  Setup { pool: line.pool, plan: line.plan }
}

spec fn needs_a_row(line: Line, month: Month, moves: [Move]) -> Bool {
  is_in_service(line, month) and setup_under(line, month, moves) != setup_before(line, month, moves)
}

spec fn Change.is_true_of(self, line: Line, moves: [Move]) -> Bool {
  opaque

  (@line_id, @name, @department) == (line.id, line.name, line.department)
    and needs_a_row(line, @month, moves)
    and @was == setup_before(line, @month, moves)
    and @now == setup_under(line, @month, moves)
}

// Each row is needed and true, and none is missing.
spec fn are_rows_for(order: [Change], lines: [Line], moves: [Move]) -> Bool {
  (every row in order {
    any line in lines { row.line_id == line.id and row.is_true_of(line, moves) }
  }) and every line in lines { has_each_row_of(order, line, moves) }
}

spec fn has_each_row_of(order: [Change], line: Line, moves: [Move]) -> Bool {
  every month in 0..month_count {
    if needs_a_row(line, month, moves) {
      any row in order { row.line_id == line.id and row.month == month }
    }
  }
}

spec fn goes_by_month(order: [Change]) -> Bool {
  every later in 0..order.size {
    every earlier in 0..later { order[earlier].month <= order[later].month }
  }
}

// No line has a row above one of its own from an earlier month.
pub spec fn each_line_goes_by_month(order: [Change]) -> Bool {
  every later in 0..order.size {
    every earlier in 0..later {
      order[earlier].line_id != order[later].line_id or order[earlier].month <= order[later].month
    }
  }
}

pub spec fn have_own_ids(lines: [Line]) -> Bool {
  every later in 0..lines.size {
    every earlier in 0..later { lines[earlier].id != lines[later].id }
  }
}

spec fn has_no_repeats(order: [Change]) -> Bool {
  every later in 0..order.size {
    every earlier in 0..later {
      order[earlier].line_id != order[later].line_id or order[earlier].month != order[later].month
    }
  }
}

pub fn change_order(lines: [Line], moves: [Move]) -> List<Change> {
  claim are_rows_for(result, lines, moves) and goes_by_month(result)
  claim every at in 1..result.size {
    result[at - 1].month < result[at].month or result[at - 1].name <= result[at].name
  }

  // No row changes nothing, either by itself or by repeating another.
  claim every row in result { row.was != row.now }
  claim if have_own_ids(lines) { has_no_repeats(result) }

  var order = List<Change>()
  for at, line in lines {
    invariant are_rows_for(order, lines[..at], moves)
    invariant if have_own_ids(lines) { has_no_repeats(order) }

    rows = rows_of(line, moves)
    order.append(rows)
  }

  spec unsorted = order
  order.sort_by(it => (it.month, it.name[..]))
  proof sorting_keeps_the_rows(unsorted, order, lines, moves)
  order
}

fn rows_of(line: Line, moves: [Move]) -> List<Change> {
  claim every row in result { row.line_id == line.id and row.is_true_of(line, moves) }
  claim has_each_row_of(result, line, moves) and has_no_repeats(result)

  var rows = List<Change>()
  for month in 0..month_count {
    invariant every row in rows {
      row.month < month and row.line_id == line.id and row.is_true_of(line, moves)
    }

    rows.push(change_in(line, month, moves) else continue)
  }

  rows
}

fn change_in(line: Line, month: Month, moves: [Move]) -> Change? {
  claim (result is not none) == needs_a_row(line, month, moves)
  claim if result is some(row) { row.month == month and row.is_true_of(line, moves) }

  if line.service.days_during(month) == 0 { return none }
  is_first = month == 0 or line.service.days_during(month - 1) == 0
  was = if is_first {
    Setup { pool: line.pool, plan: line.plan }
  } else {
    setup_of(line, month - 1, moves)
  }

  now = setup_of(line, month, moves)
  if now == was { return none }
  Change { month, line_id: line.id, name: line.name, department: line.department, was, now }
}

fn setup_of(line: Line, month: Month, moves: [Move]) -> Setup {
  Setup { pool: pool_of(line, month, moves), plan: plan_of(line, month, moves) }
}

// A line leaves this pool in this month.
pub data Departure { pool: Pool, month: Month }
pub Departure is fields.Fields

spec fn leaves_its_pool(line: Line, month: Month, moves: [Move]) -> Bool {
  is_in_service(line, month)
    and pool_under(line, month, moves) != setup_before(line, month, moves).pool
}

// Each is true, none is missing, and they come earliest first.
pub spec fn are_departures_of(left: [Departure], line: Line, moves: [Move]) -> Bool {
  (every it in left {
    leaves_its_pool(line, it.month, moves) and it.pool == setup_before(line, it.month, moves).pool
  })
    and (every month in 0..month_count {
      if leaves_its_pool(line, month, moves) {
        any it in left { it.month == month }
      }
    })
    and every at in 1..left.size { left[at - 1].month < left[at].month }
}

pub fn departures(line: Line, moves: [Move]) -> List<Departure> {
  claim are_departures_of(result, line, moves)

  var left = List<Departure>()
  for month in 0..month_count {
    row = change_in(line, month, moves) else continue
    if row.now.pool != row.was.pool { left.push(Departure { pool: row.was.pool, month }) }
  }

  left
}

// A line's departures are just its changes of pool in the order, with the order's months.
pub proof fn departures_agree_with_the_order(
  lines: [Line],
  moves: [Move],
  order: [Change],
  at: Int,
  left: [Departure],
) {
  require have_own_ids(lines) and identical(order, change_order(lines, moves))
  require 0 <= at < lines.size and are_departures_of(left, lines[at], moves)

  claim every pool: Pool {
    every month in 0..month_count {
      left.has(Departure { pool, month }) == any row in order {
        (row.line_id, row.month, row.was.pool) == (lines[at].id, month, pool)
          and row.now.pool != pool
      }
    }
  }
}

// The moves that someone makes who enters the rows, from the top.
pub spec fn carried_out(order: [Change]) -> [Move] {
  decreases order.size

  row = order.last() else return []
  carried_out(order[..order.size - 1])
    + [Move { line_ids: [row.line_id], to: :pool(row.now.pool), from: row.month }]
    + [Move { line_ids: [row.line_id], to: :plan(row.now.plan), from: row.month }]
}

// Carrying out the order on the lines as billed gives the proposed bill, item by item.
pub proof fn the_order_gives_the_proposed_bill(proposed: Year, order: [Change], entered: Year) {
  spec lines = proposed.lines.value

  require have_own_ids(lines) and identical(order, change_order(lines, proposed.moves))
  require identical(entered.lines, proposed.lines) and identical(entered.moves, carried_out(order))

  claim year_bill(entered) == year_bill(proposed)

  any_listing_gives_the_proposed_bill(proposed, order, order, entered)
}

// So does any other listing of its rows, so long as each line's are still by month.
pub proof fn any_listing_gives_the_proposed_bill(
  proposed: Year,
  order: [Change],
  listed: [Change],
  entered: Year,
) {
  spec lines = proposed.lines.value

  require have_own_ids(lines) and identical(order, change_order(lines, proposed.moves))
  require is_permutation(order, listed) and each_line_goes_by_month(listed)
  require identical(entered.lines, proposed.lines) and identical(entered.moves, carried_out(listed))

  claim year_bill(entered) == year_bill(proposed)

  prove are_alike_in_service(lines, entered.moves, proposed.moves) by {
    sorting_keeps_the_rows(order, listed, lines, proposed.moves)
    the_order_sets_up_every_line(listed, lines, proposed.moves)
  }

  bills_go_by_months_in_service(entered, proposed)
}
