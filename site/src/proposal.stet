// The moves that are being proposed for the open customer. They're saved in the browser, and each
// change to them can be undone.
import json { Json }
import storage
import extra/undo
import widgets/toasts
import ./filtering
import ./review { Customer }
import ./rules/grouping { Move }

data Saved { moves_by_customer: Map<Text, List<Move>> = Map() }
Saved is Json { is_saved = true }

fn Saved.moves_of(self, customer: Customer) -> List<Move> {
  @moves_by_customer.get(customer.name) else []
}

type History = undo.History<List<Move>>

// This tab's steps for one customer, and the moves that they led to.
data Trail { history: History, moves: List<Move> }

var trails = Map<Customer, Trail>()

live saved = storage.slot("proposals", Saved {}, shows_notice: false)

var change_count = 0

// The slot's own notice would stay dismissed for as long as saving went on failing. This toast has
// a button because only that kind goes when its task is stopped, so there's never more than one.
task warn_of_unsaved_change {
  run while @saved.has_failed
  restart on @change_count

  text = "Your changes couldn't be saved on this device."
  _ = await toasts.show_with_button(text, "OK", kind: :error, duration: 0s)
}

// Only what the page opens on counts. If the text is damaged later, its moves are still shown.
pub var has_unread_notice = @saved.is_unreadable

pub fn dismiss_unread_notice() { @has_unread_notice = false }

// A move gives the slot a value, whether it's made in this tab or another.
task end_unread_notice {
  run while @saved.found is not none

  dismiss_unread_notice()
}

pub live moves: List<Move> = @saved.value.moves_of(review.customer)

// Undo would erase what another tab has done, so a trail counts only if it leads to these moves.
live history = match @trails.get(review.customer) {
  some(trail) if trail.moves == @moves => trail.history
  else => History.new()
}

pub live can_undo = @history.can_undo()
pub live can_redo = @history.can_redo()

// Adds these moves as one step. Each keeps even the lines that are already in its pool or on its
// plan, since the earlier move that put them there may be removed.
pub fn add(wanted: [Move]) {
  // A move takes the lines and months that it names, whatever is being shown.
  claim never uses filtering.chosen
  claim never uses filtering.is_stepping
  claim never uses review.grouping

  change_to(@moves + copy wanted)
}

pub fn remove(position: Int) { change_to(@moves[..position] + @moves[position + 1..]) }

pub fn start_over() { change_to([]) }

pub fn step_back() {
  var next = copy @moves, steps = copy @history
  if steps.undo(edit next) { save(next, steps) }
}

pub fn step_forward() {
  var next = copy @moves, steps = copy @history
  if steps.redo(edit next) { save(next, steps) }
}

fn change_to(next: List<Move>) {
  if next == @moves { return }
  var steps = copy @history
  steps.record(@moves)
  save(next, steps)
}

// A tab can miss what another has saved. A change that was chosen by looking at older moves isn't
// made, since it would erase the newer ones, and its preview or position may be wrong for them.
fn save(next: List<Move>, steps: History) {
  (customer, shown) = (review.customer, copy @moves)
  is_made = @saved.change(it => {
    is_current = it.moves_of(customer) == shown
    if is_current { it.moves_by_customer[customer.name] = next }
    is_current
  })

  if is_made {
    @change_count += 1
    @trails[customer] = Trail { history: steps, moves: next }
  } else {
    toasts.show("Another tab had changed the moves, so that wasn't done. Here are the latest.")
  }

  review.show(:proposed)
}
