// Writes the change order as a spreadsheet.
import csv
import ./rules/batches { Batch }
import ./rules/calendar { month_name }
import ./rules/change_order { Change }
import ./wording { plan_name }

const headings: List<Text> = [
  "Month", "Line", "Department", "Old pool", "New pool", "Old plan", "New plan",
]

pub fn change_order_csv(order: [Change]) -> Text {
  var sheet = csv.Writer.for_people(',')
  sheet.write_row(headings)
  for row in order { sheet.write_row(cells(row)) }
  sheet.take_text()
}

pub fn batches_csv(batches: [Batch]) -> Text {
  var sheet = csv.Writer.for_people(',')
  sheet.write_row(["Batch"] + headings)
  for at, batch in batches {
    for row in batch.rows { sheet.write_row(["{at + 1}"] + cells(row)) }
  }

  sheet.take_text()
}

fn cells(row: Change) -> List<Text> {
  [
    month_name(row.month),
    row.name,
    row.department.label,
    row.was.pool.label,
    row.now.pool.label,
    plan_name(row.was.plan),
    plan_name(row.now.plan),
  ]
}
