// The change order in batches, each of which is one of the carrier's forms.
import ./bills { year_bill }
import ./change_order {
  Change, Setup, any_listing_gives_the_proposed_bill, carried_out, change_order,
  each_line_goes_by_month, have_own_ids,
}
import ./replay { Year }

part proofs/batches

// A form takes one pool and one plan for a list of lines, each with its own starting month.
pub data Batch { setup: Setup, rows: List<Change> }

// The rows from top to bottom.
spec fn listing(batches: [Batch]) -> [Change] { batches.flat_map(it => it.rows) }

pub fn rows_in(batches: [Batch]) -> List<Change> {
  claim identical(result, listing(batches))

  batches.flat_map(it => it.rows)
}

spec fn has_a_line_twice(rows: [Change]) -> Bool {
  any later in 0..rows.size {
    any earlier in 0..later { rows[earlier].line_id == rows[later].line_id }
  }
}

// Whether the order has to say that its batches are to be entered from the top.
pub fn must_go_in_order(batches: [Batch]) -> Bool {
  claim result == has_a_line_twice(listing(batches))

  rows = rows_in(batches)
  var seen = Set<Int>()
  for at, row in rows {
    invariant every id in seen {
      any earlier in 0..at { rows[earlier].line_id == id }
    }

    if seen.has(row.line_id) { return true }
    seen.add(row.line_id)
  }

  false
}

// Whether some pool and plan have more than one batch.
pub fn is_any_split(batches: [Batch]) -> Bool {
  Set.of(batches.map(it => it.setup)).size < batches.size
}

// It has some rows, all with its pool and plan, and they go by month and then name.
spec fn Batch.is_in_order(self) -> Bool {
  @rows.size > 0 and (every row in @rows { row.now == @setup }) and every at in 1..@rows.size {
    (a, b) = (@rows[at - 1], @rows[at])
    a.month < b.month or (a.month == b.month and a.name <= b.name)
  }
}

// By month, then by pool, then by plan.
spec fn may_lead(a: Change, b: Change) -> Bool {
  if a.month != b.month { return a.month < b.month }
  if a.now.pool != b.now.pool { return Int(a.now.pool) < Int(b.now.pool) }
  a.now.plan.allowance <= b.now.plan.allowance
}

spec fn are_in_order(batches: [Batch]) -> Bool {
  (every batch in batches { batch.is_in_order() })
    and every at in 1..batches.size { may_lead(batches[at - 1].rows[0], batches[at].rows[0]) }
}

spec fn Batch.has_line(self, line_id: Int) -> Bool {
  any row in @rows { row.line_id == line_id }
}

// A batch repeats an earlier one's pool and plan only if its first row's line has a row in that
// batch or between the two.
spec fn repeat_only_for_a_line(batches: [Batch]) -> Bool {
  every later in 0..batches.size {
    every earlier in 0..later {
      if batches[earlier].setup == batches[later].setup {
        any between in earlier..later { batches[between].has_line(batches[later].rows[0].line_id) }
      }
    }
  }
}

spec fn may_join(row: Change, batches: [Batch], at: Int) -> Bool {
  batches[at].setup == row.now
    and every below in at..batches.size { not batches[below].has_line(row.line_id) }
}

pub fn in_batches(order: [Change]) -> List<Batch> {
  claim is_permutation(order, listing(result))
  claim are_in_order(result) and repeat_only_for_a_line(result)
  claim each_line_goes_by_month(listing(result))

  // Taking the rows in this sequence puts both the batches and their rows in order.
  queue = order.sorted_by(it => (it.month, Int(it.now.pool), it.now.plan.allowance, it.name[..]))
  var batches = List<Batch>()
  for done, row in queue {
    invariant is_permutation(queue[..done], listing(batches)) and are_sound(batches)

    // This is why a row can always go at the end of its batch, and a new batch after the rest.
    invariant every next in queue[done..] { all_go_before(batches, next) }

    add_row(edit batches, row)
  }

  proof listing_keeps_each_line_by_month(batches)
  batches
}

fn add_row(edit batches: List<Batch>, row: Change) {
  proved require are_sound(batches) and all_go_before(batches, row)
  claim are_sound(batches) and all_go_before(batches, row)
  claim is_permutation(listing(old batches) + [row], listing(batches))

  spec before = batches
  match batch_for(row, batches) {
    some(at) => {
      batches[at].rows.push(row)
      proof joining_adds_the_row(before, batches, at, row)
      proof joining_is_sound(before, batches, at, row)
    }
    none => batches.push(Batch { setup: row.now, rows: [row] })
  }
}

// The first batch of the row's pool and plan that's below its line's earlier rows. The last change
// that's entered wins, so in a batch above one of those, this row would be undone by it.
fn batch_for(row: Change, batches: [Batch]) -> Int? {
  claim if result is some(at) { 0 <= at < batches.size and may_join(row, batches, at) }
  claim every at in 0..(result else batches.size) { not may_join(row, batches, at) }

  var found: Int? = none
  for at, batch in reverse batches {
    if batch.rows.any(it => it.line_id == row.line_id) { break }
    if batch.setup == row.now { found = at }
  }

  found
}

// Filling in the forms from the top gives the proposed bill, item by item.
pub proof fn the_batches_give_the_proposed_bill(
  proposed: Year,
  order: [Change],
  listed: [Change],
  entered: Year,
) {
  spec lines = proposed.lines.value

  require have_own_ids(lines) and identical(order, change_order(lines, proposed.moves))
  require identical(listed, rows_in(in_batches(order))) and identical(entered.lines, proposed.lines)
  require identical(entered.moves, carried_out(listed))

  claim year_bill(entered) == year_bill(proposed)

  any_listing_gives_the_proposed_bill(proposed, order, listed, entered)
}

// Where the order doesn't say that its sequence matters, any sequence gives the proposed bill.
pub proof fn without_the_note_any_sequence_will_do(
  proposed: Year,
  order: [Change],
  shuffled: [Change],
  entered: Year,
) {
  spec lines = proposed.lines.value

  require have_own_ids(lines) and identical(order, change_order(lines, proposed.moves))
  require not must_go_in_order(in_batches(order)) and is_permutation(order, shuffled)
  require identical(entered.lines, proposed.lines)
  require identical(entered.moves, carried_out(shuffled))

  claim year_bill(entered) == year_bill(proposed)

  any_listing_gives_the_proposed_bill(proposed, order, shuffled, entered)
}
