// The change order in batches, each of which is one of the carrier's forms.
import ./change_order { Change, Setup }

// A form takes one pool and one plan for a list of lines, each with its own starting month.
pub data Batch { setup: Setup, rows: List<Change> }

pub fn rows_in(batches: [Batch]) -> List<Change> { batches.flat_map(it => it.rows) }

// Whether some pool and plan have more than one batch.
pub fn is_any_split(batches: [Batch]) -> Bool {
  Set.of(batches.map(it => it.setup)).size < batches.size
}

pub fn in_batches(order: [Change]) -> List<Batch> {
  // Taking the rows in this sequence puts both the batches and their rows in order.
  queue = order.sorted_by(it => (it.month, Int(it.now.pool), Int(it.now.plan), it.name[..]))
  var batches = List<Batch>()
  for row in queue {
    match batch_for(row, batches) {
      some(at) => batches[at].rows.push(row)
      none => batches.push(Batch { setup: row.now, rows: [row] })
    }
  }

  batches
}

// The first batch of the row's pool and plan that's below its line's earlier rows. The last change
// that's entered wins, so in a batch above one of those, this row would be undone by it.
fn batch_for(row: Change, batches: [Batch]) -> Int? {
  var found: Int? = none
  for at, batch in reverse batches {
    if batch.rows.any(it => it.line_id == row.line_id) { break }
    if batch.setup == row.now { found = at }
  }

  found
}
