// A grouping is a list of moves, made in order, that starts from the pools and plans as they were
// billed.
import json { Json }
import ./calendar { Month, month_count }
import ./lines { Line, is_in_service }
import ./tariff { Plan, Pool }

pub type Target = pool(Pool) | plan(Plan)

// These lines are in a pool, or on a plan, from the first day of month `from` until the end of the
// year.
pub data Move { line_ids: List<Int>, to: Target, from: Month }

pub Move is Json {
  version = 2

  fn upgrade(take old: MoveV1) -> Move {
    Move { line_ids: old.line_ids, to: :pool(old.pool), from: old.from }
  }
}

// This is how a move was saved before plans could be changed.
data MoveV1 { line_ids: List<Int>, pool: Pool, from: Month }
pub MoveV1 is Json

// A move is offered only if every one of its lines may make it.
pub fn Move.is_allowed(self, lines: [Line]) -> Bool {
  claim result == every line in lines {
    @to != :plan(:sensor) or not @line_ids.has(line.id) or line.plan == :sensor
  }

  :plan(plan) = @to else return true
  lines.all(line => line.may_have(plan) or not @line_ids.has(line.id))
}

// The page never puts a line on a plan that it may not have, but a save that's been edited could.
pub fn Move.takes(self, line: Line) -> Bool {
  if @to is :plan(plan) and not line.may_have(plan) { return false }
  @line_ids.has(line.id)
}

pub fn Move.applies_to(self, line: Line, month: Month) -> Bool { @from <= month and @takes(line) }

// This is `pool_of` for claims, which can ask about a list of moves that no code has built.
pub spec fn pool_under(line: Line, month: Int, moves: [Move]) -> Pool {
  decreases moves.size

  latest = moves.last() else return line.pool
  if latest.to is :pool(pool) and latest.sets_pool(line, month) { return pool }
  pool_under(line, month, moves[..moves.size - 1])
}

spec fn Move.sets_pool(self, line: Line, month: Int) -> Bool {
  @to is :pool(_) and @from <= month and @line_ids.has(line.id)
}

// Where moves disagree, the one that was made last wins.
pub fn pool_of(line: Line, month: Month, moves: [Move]) -> Pool {
  claim result == pool_under(line, month, moves)

  // A line stays where it was billed until a move to a pool names it. After that it's where the
  // last such move put it, whatever moves of other lines, months or plans came later.
  claim if every move in moves { not move.sets_pool(line, month) } { result == line.pool }

  claim every at, move in moves {
    is_last_to_name_it = every later in at + 1..moves.size {
      not moves[later].sets_pool(line, month)
    }

    if move.sets_pool(line, month) and is_last_to_name_it { move.to == :pool(result) }
  }

  decreases moves.size

  latest = moves.last() else return line.pool
  if latest.to is :pool(pool) and latest.applies_to(line, month) { return pool }
  pool_of(line, month, moves[..moves.size - 1])
}

// This is `plan_of` for claims.
pub spec fn plan_under(line: Line, month: Int, moves: [Move]) -> Plan {
  claim result != :sensor or line.plan == :sensor
  decreases moves.size

  latest = moves.last() else return line.plan
  if latest.to is :plan(plan) and latest.sets_plan(line, month) { return plan }
  plan_under(line, month, moves[..moves.size - 1])
}

// This spells out who may have the trackers' plan, so that the claims would notice a slip in
// `may_have`.
spec fn Move.sets_plan(self, line: Line, month: Int) -> Bool {
  :plan(plan) = @to else return false
  @from <= month and @line_ids.has(line.id) and (plan != :sensor or line.plan == :sensor)
}

pub fn plan_of(line: Line, month: Month, moves: [Move]) -> Plan {
  claim result == plan_under(line, month, moves)

  // A line is on the last plan that it was moved to, whatever pools it has been moved to since.
  claim if every move in moves { not move.sets_plan(line, month) } { result == line.plan }

  claim every at, move in moves {
    is_last_to_name_it = every later in at + 1..moves.size {
      not moves[later].sets_plan(line, month)
    }

    if move.sets_plan(line, month) and is_last_to_name_it { move.to == :plan(result) }
  }

  // No line is ever on the 1 GB plan, unless it was billed on it. This claim alone goes by the size
  // that a customer sees, so it would fail if `:sensor` weren't the only plan that small.
  claim result.allowance > 1000 or line.plan.allowance == 1000
  decreases moves.size

  latest = moves.last() else return line.plan
  if latest.to is :plan(plan) and latest.applies_to(line, month) { return plan }
  plan_of(line, month, moves[..moves.size - 1])
}

pub spec fn plan_changes(moves: [Move]) -> [Move] { moves.filter(move => move.to is :plan(_)) }

pub proof fn only_plan_changes_set_a_plan(line: Line, month: Month, moves: [Move]) {
  claim plan_under(line, month, moves) == plan_under(line, month, plan_changes(moves))

  if moves.size > 0 {
    only_plan_changes_set_a_plan(line, month, moves[..moves.size - 1])
  }
}

// Two lists of moves are the same grouping if they give each line the same pool and plan in every
// month.
pub spec fn same_grouping(lines: [Line], these: [Move], those: [Move]) -> Bool {
  every line in lines {
    every month in 0..month_count {
      pool_under(line, month, these) == pool_under(line, month, those)
        and plan_under(line, month, these) == plan_under(line, month, those)
    }
  }
}

// The same, for just the months in which each line is in service.
pub spec fn are_alike_in_service(lines: [Line], these: [Move], those: [Move]) -> Bool {
  every line in lines {
    every month in 0..month_count {
      if is_in_service(line, month) {
        pool_under(line, month, these) == pool_under(line, month, those)
          and plan_under(line, month, these) == plan_under(line, month, those)
      }
    }
  }
}

fn Target.holds(self, line: Line, month: Month, moves: [Move]) -> Bool {
  match self {
    :pool(pool) => pool_of(line, month, moves) == pool
    :plan(plan) => plan_of(line, month, moves) == plan
  }
}

// Whether the move would put this line anywhere that it isn't already.
pub fn Move.changes(self, line: Line, moves: [Move]) -> Bool {
  claim result == any month in 0..month_count {
    @applies_to(line, month) and not @to.holds(line, month, moves)
  }

  for month in 0..month_count {
    if @applies_to(line, month) and not @to.holds(line, month, moves) { return true }
  }

  false
}

// Leaves out the lines that are already where the move would put them. It's none if they all are.
pub fn Move.trimmed(self, lines: [Line], moves: [Move]) -> Move? {
  claim (result is none) == same_grouping(lines, moves, moves + [self])
  claim if result is some(needed) { needed.to == @to }
  claim if result is some(needed) { same_grouping(lines, moves + [needed], moves + [self]) }
  claim if result is some(needed) {
    every id in needed.line_ids {
      any line in lines { line.id == id and @changes(line, moves) }
    }
  }

  line_ids = lines.filter_map(line => if @changes(line, moves) { some(line.id) } else { none })
  if line_ids.is_empty() { none } else { Move { ..self, line_ids } }
}
