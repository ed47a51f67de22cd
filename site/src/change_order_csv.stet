// Writes the change order as a spreadsheet.
import csv
import ./arranged_order { ArrangedOrder }
import ./rules/calendar { month_name }
import ./rules/change_order { Change }
import ./wording { plan_name }

const headings: List<Text> = [
  "Month", "Line", "Department", "Old pool", "New pool", "Old plan", "New plan",
]

// If the rows come under numbered headings, each starts with its number.
pub fn change_order_csv(order: ArrangedOrder) -> Text {
  var sheet = csv.Writer.for_people(',')
  is_numbered = order.sections.any(it => it.heading is not none)
  sheet.write_row(if is_numbered { ["Batch"] + headings } else { headings })
  for section in order.sections {
    for row in order.rows[section.start..section.end] {
      number: List<Text> = if section.heading is some(it) { ["{it.number}"] } else { [] }
      sheet.write_row(number + cells(row))
    }
  }

  sheet.take_text()
}

fn cells(row: Change) -> List<Text> {
  [
    month_name(row.month),
    row.name,
    row.department.label,
    row.was.pool.label,
    row.now.pool.label,
    plan_name(row.was.plan),
    plan_name(row.now.plan),
  ]
}
