// The change order in the one shape that the screen, the printout and the download all follow.
import ./rules/batches { Batch, in_batches, is_any_split, must_go_in_order, rows_in }
import ./rules/change_order { Change }
import ./wording { plan_name }

pub table Arrangement | label: Str {
  month               | "Month"
  batch               | "Batch"
}

pub data Heading { number: Int, text: Text }

// The rows from `start` up to `end`. By batch there's a section for each batch, and by month a
// single one with no heading.
pub data Section { heading: Heading?, start: Int, end: Int }

// `summary` counts the rows and any batches, and `note` says to enter the batches in order.
pub data ArrangedOrder { rows: List<Change>, sections: List<Section>, summary: Text, note: Text? }

pub fn arrange(order: [Change], arrangement: Arrangement) -> ArrangedOrder {
  claim if arrangement == :month { identical(result.rows, order) and result.note is none }
  claim if arrangement == :batch {
    identical(result.rows, rows_in(in_batches(order)))
      and (result.note is not none) == must_go_in_order(in_batches(order))
  }

  match arrangement {
    :month => ArrangedOrder {
      rows: order,
      sections: [Section { heading: none, start: 0, end: order.size }],
      summary: count_rows(order),
      note: none,
    }
    :batch => {
      batches = in_batches(order)
      ArrangedOrder {
        rows: rows_in(batches),
        sections: sections_for(batches),
        summary: "{count_rows(order)} in {batches.size.with_noun("batch", "batches")}",
        note: sequence_note(batches),
      }
    }
  }
}

fn count_rows(rows: [Change]) -> Text { rows.size.with_noun("row", "rows") }

fn sections_for(batches: [Batch]) -> List<Section> {
  var sections = List<Section>()
  for at, batch in batches {
    (number, start) = (at + 1, sections.last()?.end else 0)
    setup = "{batch.setup.pool.label}, {plan_name(batch.setup.plan)}"
    heading = Heading { number, text: "Batch {number}: {setup} ({count_rows(batch.rows)})" }
    sections.push(Section { heading, start, end: start + batch.rows.size })
  }

  sections
}

fn sequence_note(batches: [Batch]) -> Text? {
  if not must_go_in_order(batches) { return none }
  note =
    "Enter the batches in order. A line has more than one row, and the last change entered wins."
  if not is_any_split(batches) { return note }
  "{note} A pool and plan come up again where a line's later change has to follow its earlier one."
}
