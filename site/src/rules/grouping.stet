// A grouping is a list of moves, made in order, that starts from the pools as they were billed.
import json { Json }
import ./calendar { Month, month_count }
import ./lines { Line }
import ./tariff { Pool }

// These lines belong to `pool` from the first day of month `from` until the end of the year.
pub data Move { line_ids: List<Int>, pool: Pool, from: Month }
pub Move is Json

pub fn Move.applies_to(self, line: Line, month: Month) -> Bool {
  @from <= month and @line_ids.has(line.id)
}

// Where moves disagree, the one that was made last wins.
pub fn pool_of(line: Line, month: Month, moves: [Move]) -> Pool {
  // A line stays where it was billed until a move names it, and the latest move always takes
  // effect.
  claim if every move in moves { month < move.from or not move.line_ids.has(line.id) } {
    result == line.pool
  }

  claim if moves.last() is some(move) and move.from <= month and move.line_ids.has(line.id) {
    result == move.pool
  }

  decreases moves.size

  latest = moves.last() else return line.pool
  if latest.applies_to(line, month) { return latest.pool }
  pool_of(line, month, moves[..moves.size - 1])
}

// Whether the move would put this line anywhere that it isn't already.
fn Move.changes(self, line: Line, moves: [Move]) -> Bool {
  for month in 0..month_count {
    if @applies_to(line, month) and pool_of(line, month, moves) != @pool { return true }
  }

  false
}

// Leaves out the lines that are already where the move would put them. It's none if they all are.
pub fn Move.trimmed(self, lines: [Line], moves: [Move]) -> Move? {
  line_ids = lines.filter_map(line => if @changes(line, moves) { some(line.id) } else { none })
  if line_ids.is_empty() { none } else { Move { ..self, line_ids } }
}
