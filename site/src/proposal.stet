// The moves that are being proposed for the open customer, and the ways to change them.
import ./filtering
import ./review
import ./rules/grouping { Move }
import ./save_notices
import ./saved_moves
import ./undo_history { History }

pub live moves = saved_moves.moves_of(review.customer)

live history = undo_history.leading_to(@moves, review.customer)

pub live can_undo = @history.can_undo()
pub live can_redo = @history.can_redo()

// Adds these moves as one step. Each keeps even the lines that are already in its pool or on its
// plan, since the earlier move that put them there may be removed.
pub fn add(wanted: [Move]) {
  // A move takes the lines and months that it names, whatever is being shown.
  claim never uses filtering.chosen
  claim never uses filtering.is_stepping
  claim never uses review.charted

  change_to(@moves + copy wanted)
}

pub fn remove(position: Int) { change_to(@moves[..position] + @moves[position + 1..]) }

pub fn start_over() { change_to([]) }

pub fn step_back() {
  var next = copy @moves, steps = copy @history
  if steps.undo(edit next) { make_change(next, steps) }
}

pub fn step_forward() {
  var next = copy @moves, steps = copy @history
  if steps.redo(edit next) { make_change(next, steps) }
}

fn change_to(next: List<Move>) {
  if next == @moves { return }
  var steps = copy @history
  steps.record(@moves)
  make_change(next, steps)
}

// Every change comes through here. Even one that's refused charts the proposal, so that the other
// tab's moves are seen.
fn make_change(next: List<Move>, steps: History) {
  if saved_moves.save(review.customer, copy @moves, next) {
    undo_history.keep(review.customer, steps, next)
    save_notices.warn_again_if_unsaved()
  } else {
    save_notices.tell_of_clash()
  }

  review.chart(:proposed)
}
