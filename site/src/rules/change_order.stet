// The net result of a proposal, line by line, for whoever enters it at the carrier.
import fields
import ./calendar { Month, month_count }
import ./grouping { Move, plan_of, pool_of }
import ./lines { Department, Line }
import ./tariff { Plan, Pool }

pub data Setup { pool: Pool, plan: Plan }
pub Setup is fields.Fields

// One row of the order. The line goes from `was` to `now` in this month.
pub data Change {
  month: Month,
  line_id: Int,
  name: Text,
  department: Department,
  was: Setup,
  now: Setup,
}

pub Change is fields.Fields

pub fn change_order(lines: [Line], moves: [Move]) -> List<Change> {
  var order = List<Change>()
  for line in lines {
    for month in 0..month_count { order.push(change_in(line, month, moves) else continue) }
  }

  order.sorted_by(it => (it.month, it.name[..]))
}

fn change_in(line: Line, month: Month, moves: [Move]) -> Change? {
  if line.service.days_during(month) == 0 { return none }
  is_first = month == 0 or line.service.days_during(month - 1) == 0
  was = if is_first {
    Setup { pool: line.pool, plan: line.plan }
  } else {
    setup_of(line, month - 1, moves)
  }

  now = setup_of(line, month, moves)
  if now == was { return none }
  Change { month, line_id: line.id, name: line.name, department: line.department, was, now }
}

fn setup_of(line: Line, month: Month, moves: [Move]) -> Setup {
  Setup { pool: pool_of(line, month, moves), plan: plan_of(line, month, moves) }
}
