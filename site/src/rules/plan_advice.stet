// Looks for plans that lower the bill, a line at a time. The search is greedy, so it may miss the
// best plans.
import ./accounts { overage_under, year_cost }
import ./bills { raises_overage, saving_between }
import ./calendar { month_count }
import ./grouping { Move }
import ./lines { Line }
import ./replay { Year }
import ./tariff { Plan }
import ./worth { worth_per_line }

data Choice { line_id: Int, plan: Plan }

// Returns plan changes to make after the moves that have been made already.
pub fn suggest_plans(year: Year) -> List<Move> {
  claim are_in_plan_order(result)
  claim result.is_empty() or is_better(year.lines.value, year.moves, year.moves + result)

  var choices = List<Choice>(), so_far = copy year
  for line in year.lines.sorted_by(line => (line.year_use(), line.name[..])) {
    invariant identical(so_far.lines, year.lines) and adds_plans(so_far.moves, year.moves)
    invariant so_far.moves.size == year.moves.size
      or is_better(year.lines.value, year.moves, so_far.moves)

    (plan, cheaper) = best_plan(line, year.moves, choices, so_far) else continue
    choices.push(Choice { line_id: line.id, plan })
    so_far = cheaper
  }

  so_far.moves[year.moves.size..]
}

// The bill is more than $25 lower, and no month's overage charges are higher.
spec fn is_better(lines: [Line], before: [Move], after: [Move]) -> Bool {
  year_cost(lines, before) - year_cost(lines, after) > 2500 and every month in 0..month_count {
    overage_under(lines, after, month) <= overage_under(lines, before, month)
  }
}

// Each is a change of plan from January, and to a larger plan than the one before it.
spec fn are_in_plan_order(moves: [Move]) -> Bool {
  every at, move in moves {
    move.from == 0 and move.to is :plan(plan) and every earlier in moves[..at] {
      earlier.to is :plan(smaller) and smaller.allowance < plan.allowance
    }
  }
}

spec fn adds_plans(moves: [Move], made: [Move]) -> Bool {
  made.is_prefix_of(moves) and are_in_plan_order(moves[made.size..])
}

// `so_far` is the year after the moves that were `made` and the choices. It returns the plan that
// saves most, and the year with that choice too.
fn best_plan(line: Line, made: [Move], choices: [Choice], so_far: Year) -> (Plan, Year)? {
  claim if result is some((_, cheaper)) {
    identical(cheaper.lines, so_far.lines)
      and adds_plans(cheaper.moves, made)
      and is_better(so_far.lines.value, so_far.moves, cheaper.moves)
  }

  var best: (Plan, Year)? = none, best_saving = worth_per_line

  // The largest plan is tried first, so that it wins a tie.
  for plan in reverse Plan.all {
    if not Move { line_ids: [line.id], to: :plan(plan), from: 0 }.changes(line, so_far.moves) {
      continue
    }

    tried = so_far.regrouped(made + moves_for(choices + [Choice { line_id: line.id, plan }]))
    saving = saving_between(so_far, tried)
    if saving > best_saving and not raises_overage(so_far, tried) {
      (best, best_saving) = ((plan, tried), saving)
    }
  }

  best
}

// One move for each plan that's been chosen, smallest first.
fn moves_for(choices: [Choice]) -> List<Move> {
  claim are_in_plan_order(result)

  var moves = List<Move>()
  for plan in Plan.all {
    line_ids = choices.filter(it => it.plan == plan).map(it => it.line_id)
    if not line_ids.is_empty() { moves.push(Move { line_ids, to: :plan(plan), from: 0 }) }
  }

  moves
}
