// A grouping is a list of moves, made in order, that starts from the pools as they were billed.
import json { Json }
import ./calendar { Month, month_count }
import ./lines { Line }
import ./tariff { Pool }

// These lines belong to `pool` from the first day of month `from` until the end of the year.
pub data Move { line_ids: List<Int>, pool: Pool, from: Month }
pub Move is Json

pub fn Move.applies_to(self, line: Line, month: Month) -> Bool {
  @from <= month and @line_ids.has(line.id)
}

// This is `pool_of` for claims, which can ask about a list of moves that no code has built.
pub spec fn pool_under(line: Line, month: Int, moves: [Move]) -> Pool {
  decreases moves.size

  latest = moves.last() else return line.pool
  if latest.from <= month and latest.line_ids.has(line.id) { return latest.pool }
  pool_under(line, month, moves[..moves.size - 1])
}

// Where moves disagree, the one that was made last wins.
pub fn pool_of(line: Line, month: Month, moves: [Move]) -> Pool {
  claim result == pool_under(line, month, moves)

  // A line stays where it was billed until a move names it. After that it's where the last such
  // move put it, whatever moves of other lines or months came later.
  claim if every move in moves { month < move.from or not move.line_ids.has(line.id) } {
    result == line.pool
  }

  claim every at, move in moves {
    is_last_to_name_it = every later in at + 1..moves.size {
      month < moves[later].from or not moves[later].line_ids.has(line.id)
    }

    if move.from <= month and move.line_ids.has(line.id) and is_last_to_name_it {
      result == move.pool
    }
  }

  decreases moves.size

  latest = moves.last() else return line.pool
  if latest.applies_to(line, month) { return latest.pool }
  pool_of(line, month, moves[..moves.size - 1])
}

// Two lists of moves are the same grouping if they put each line in the same pool in every month.
pub spec fn same_grouping(lines: [Line], these: [Move], those: [Move]) -> Bool {
  every line in lines {
    every month in 0..month_count {
      pool_under(line, month, these) == pool_under(line, month, those)
    }
  }
}

// Whether the move would put this line anywhere that it isn't already.
fn Move.changes(self, line: Line, moves: [Move]) -> Bool {
  claim result == any month in 0..month_count {
    @applies_to(line, month) and pool_of(line, month, moves) != @pool
  }

  for month in 0..month_count {
    if @applies_to(line, month) and pool_of(line, month, moves) != @pool { return true }
  }

  false
}

// Leaves out the lines that are already where the move would put them. It's none if they all are.
pub fn Move.trimmed(self, lines: [Line], moves: [Move]) -> Move? {
  claim (result is none) == same_grouping(lines, moves, moves + [self])
  claim if result is some(needed) { same_grouping(lines, moves + [needed], moves + [self]) }
  claim if result is some(needed) {
    every id in needed.line_ids {
      any line in lines { line.id == id and @changes(line, moves) }
    }
  }

  line_ids = lines.filter_map(line => if @changes(line, moves) { some(line.id) } else { none })
  if line_ids.is_empty() { none } else { Move { ..self, line_ids } }
}
