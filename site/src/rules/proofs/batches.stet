// The steps by which adding rows one at a time keeps the batches in order, and each line's rows by
// month.
part of batches

spec fn keep_each_line_by_month(batches: [Batch]) -> Bool {
  every later in 0..batches.size {
    every earlier in 0..later {
      every a in batches[earlier].rows {
        every b in batches[later].rows { a.line_id != b.line_id or a.month <= b.month }
      }
    }
  }
}

spec fn are_sound(batches: [Batch]) -> Bool {
  are_in_order(batches) and repeat_only_for_a_line(batches) and keep_each_line_by_month(batches)
}

// The sequence in which the rows are added.
spec fn goes_before(a: Change, b: Change) -> Bool {
  may_lead(a, b) and (a.month != b.month or a.now != b.now or a.name <= b.name)
}

spec fn all_go_before(batches: [Batch], next: Change) -> Bool {
  every batch in batches {
    every row in batch.rows { goes_before(row, next) }
  }
}

spec fn has_joined(before: [Batch], after: [Batch], at: Int, row: Change) -> Bool {
  0 <= at < before.size
    and after.size == before.size
    and after[at].setup == before[at].setup
    and identical(after[at].rows, before[at].rows + [row])
    and every other in 0..before.size { other == at or identical(after[other], before[other]) }
}

proof fn joining_adds_the_row(before: [Batch], after: [Batch], at: Int, row: Change) {
  require has_joined(before, after, at, row)
  claim is_permutation(listing(before) + [row], listing(after))
  decreases before.size

  last = before.size - 1
  if at < last { joining_adds_the_row(before[..last], after[..last], at, row) }
}

proof fn joining_is_sound(before: [Batch], after: [Batch], at: Int, row: Change) {
  require has_joined(before, after, at, row) and may_join(row, before, at)
  require are_sound(before) and all_go_before(before, row)
  claim are_sound(after) and all_go_before(after, row)

  prove every i in 0..before.size { identical(after[i].rows[0], before[i].rows[0]) }
  prove after[at].is_in_order()
  prove are_in_order(after)
  prove every i in 0..before.size {
    every id: Int {
      if before[i].has_line(id) { after[i].has_line(id) }
    }
  }

  prove repeat_only_for_a_line(after)
}

proof fn listing_keeps_each_line_by_month(batches: [Batch]) {
  require (every batch in batches { batch.is_in_order() }) and keep_each_line_by_month(batches)
  claim each_line_goes_by_month(listing(batches))
  decreases batches.size

  if batches.size > 0 {
    (above, last) = (batches[..batches.size - 1], batches[batches.size - 1])
    listing_keeps_each_line_by_month(above)
    prove every later in 0..last.rows.size {
      every earlier in 0..later { last.rows[earlier].month <= last.rows[later].month }
    }
  }
}
