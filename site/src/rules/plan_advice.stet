// Looks for plans that lower the bill, a line at a time. The search is greedy, so it may miss the
// best plans.
import ./accounts { year_cost }
import ./advice { worth_per_line }
import ./bills { raises_overage, saving_between }
import ./grouping { Move }
import ./lines { Line }
import ./replay { Year }
import ./tariff { Plan }

data Choice { line_id: Int, plan: Plan }

// Returns plan changes to make after the moves that have been made already.
pub fn suggest_plans(year: Year) -> List<Move> {
  var choices = List<Choice>(), so_far = copy year
  for line in year.lines.sorted_by(line => (year_use(line), line.name[..])) {
    (plan, cheaper) = best_plan(line, year.moves, choices, so_far) else continue
    choices.push(Choice { line_id: line.id, plan })
    so_far = cheaper
  }

  moves_for(choices)
}

fn year_use(line: Line) -> Int { line.usage.sum(it => it.total.home + it.total.roaming) }

// `so_far` is the year after the moves that were `made` and the choices. It returns the plan that
// saves most, and the year with that choice too.
fn best_plan(line: Line, made: [Move], choices: [Choice], so_far: Year) -> (Plan, Year)? {
  var best: (Plan, Year)? = none, best_saving = worth_per_line

  // The largest plan is tried first, so that it wins a tie.
  for plan in reverse Plan.all {
    if not Move { line_ids: [line.id], to: :plan(plan), from: 0 }.changes(line, so_far.moves) {
      continue
    }

    tried = so_far.regrouped(made + moves_for(choices + [Choice { line_id: line.id, plan }]))
    saving = saving_between(so_far, tried)
    if saving > best_saving and not raises_overage(so_far, tried) {
      (best, best_saving) = ((plan, tried), saving)
    }
  }

  best
}

// One move for each plan that's been chosen, smallest first.
fn moves_for(choices: [Choice]) -> List<Move> {
  var moves = List<Move>()
  for plan in Plan.all {
    line_ids = choices.filter(it => it.plan == plan).map(it => it.line_id)
    if not line_ids.is_empty() { moves.push(Move { line_ids, to: :plan(plan), from: 0 }) }
  }

  moves
}
