// Each customer's moves, as they're kept in the browser and shared by its tabs.
import json { Json }
import storage
import ./review { Customer }
import ./rules/grouping { Move }

data Saved { moves_by_customer: Map<Text, List<Move>> = Map() }
Saved is Json { is_saved = true }

fn Saved.moves_of(self, customer: Customer) -> List<Move> {
  @moves_by_customer.get(customer.name) else []
}

// save_notices.stet takes the place of the slot's own notice.
live slot = storage.slot("proposals", Saved {}, shows_notice: false)

pub live has_failed = @slot.has_failed
pub live is_unreadable = @slot.is_unreadable

// It has one once a save has been read or a move has been made, in this tab or another.
pub live has_value = @slot.found is not none

pub fn moves_of(customer: Customer) -> List<Move> { @slot.value.moves_of(customer) }

// Replaces the moves that were `shown`, and returns false if they're no longer the latest. A tab
// can miss what another has saved. Its change would then erase the newer moves, and its preview or
// position may be wrong for them.
//
// If storage is full, the change still holds in this tab, and `has_failed` says so.
pub fn save(customer: Customer, shown: List<Move>, next: List<Move>) -> Bool {
  @slot.change(it => {
    is_current = it.moves_of(customer) == shown
    if is_current { it.moves_by_customer[customer.name] = next }
    is_current
  })
}
