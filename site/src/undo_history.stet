// This tab's steps of Undo and Redo, which are kept apart for each customer.
import extra/undo
import ./review { Customer }
import ./rules/grouping { Move }

pub type History = undo.History<List<Move>>

// One customer's steps, and the moves that they led to.
data Trail { history: History, moves: List<Move> }

var trails = Map<Customer, Trail>()

// Undo would erase what another tab has done, so the steps count only if they led to these moves.
pub fn leading_to(moves: List<Move>, customer: Customer) -> History {
  match @trails.get(customer) {
    some(trail) if trail.moves == moves => trail.history
    else => History.new()
  }
}

pub fn keep(customer: Customer, history: History, moves: List<Move>) {
  @trails[customer] = Trail { history, moves }
}
