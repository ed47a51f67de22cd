// Looks for a few moves between pools that lower the bill. The search is greedy, so it may miss the
// best grouping.
import ./accounts { year_cost }
import ./bands { Band, band_of }
import ./bills { saving_from }
import ./grouping { Move }
import ./lines { Department, Line }
import ./replay { Year }
import ./tariff { Pool, Usd }
import ./worth { worth_per_line }

const most_moves = 5

// Returns moves to make after those that have been made already.
pub fn suggest_pools(year: Year) -> List<Move> {
  spec lines = year.lines.value
  claim result.size <= 5
  claim every move in result { move.to is :pool(_) }
  claim every at, move in result { is_worth_making(move, lines, year.moves + result[..at]) }

  // A customer who takes the advice pays less, once it has been added to the proposal.
  claim result.is_empty() or year_cost(lines, year.moves + result) < year_cost(lines, year.moves)

  groups = groups_of(year.lines.value)
  var moves = copy year.moves
  for _ in 0..most_moves {
    invariant year.moves.is_prefix_of(moves)

    // Each move saves something, so any number of them do.
    invariant moves.size == year.moves.size
      or year_cost(lines, moves) < year_cost(lines, year.moves)

    moves.push(best_move(year.regrouped(moves), groups) else break)
  }

  moves[year.moves.size..]
}

// It saves more than $25 for each line that it takes.
spec fn is_worth_making(move: Move, lines: [Line], made: [Move]) -> Bool {
  year_cost(lines, made) - year_cost(lines, made + [move]) > 2500 * move.line_ids.size
}

// The groups that are easy to explain to a customer: a department, or one usage band of it.
fn groups_of(lines: [Line]) -> List<List<Int>> {
  var groups = List<List<Int>>()
  for department in Department.all {
    staff = lines.filter(line => line.department == department)
    groups.push(staff.map(line => line.id))
    for band in Band.all {
      ids = staff.filter(line => band_of(line) == band).map(line => line.id)
      if 0 < ids.size < staff.size { groups.push(ids) }
    }
  }

  groups
}

fn best_move(year: Year, groups: [List<Int>]) -> Move? {
  claim if result is some(move) {
    move.to is :pool(_) and is_worth_making(move, year.lines.value, year.moves)
  }

  var best: Move? = none, best_gain: Usd = 0
  for line_ids in groups {
    for pool in Pool.all {
      wanted = Move { line_ids: copy line_ids, to: :pool(pool), from: 0 }
      move = wanted.trimmed(year.lines.value, year.moves) else continue
      gain = saving_from(move, year) - worth_per_line * move.line_ids.size
      if gain > best_gain { (best, best_gain) = (move, gain) }
    }
  }

  best
}
