// Moves of the five lines, for other modules' tests.
import random { Rng }
import ../rules/grouping { Move, Target }
import ../rules/tariff { Plan, Pool }

// The lines' ids go from 1 to 5. So 0 and 6 are no line's, as may happen in a saved proposal.
type DrawnId = Int where 0 <= it <= 6

data DrawnMove { line_ids: List<DrawnId>, to: Target, from: Month }

// A test with this as its parameter is tried on any moves. There are so few ids that a line is
// often moved several times, and a move often has several lines.
pub data ExampleMoves { drawn: List<DrawnMove> }

pub fn ExampleMoves.list(self) -> List<Move> {
  @drawn.map(it => Move { line_ids: it.line_ids.map(id => Int(id)), to: it.to, from: it.from })
}

// This is for a page test, which would take minutes if it opened a tab for each generated input.
// Each move takes one or two lines to any pool or plan.
pub fn random_moves(count: Int, edit rng: Rng) -> List<Move> {
  targets = Pool.all.map(it => Target.pool(it)) + Plan.all.map(it => Target.plan(it))
  List.filled_by(count, _ => Move {
    line_ids: [1 + rng.below(5), 1 + rng.below(5)],
    to: targets[rng.below(targets.size)],
    from: rng.below(month_count),
  })
}
