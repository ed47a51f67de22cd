// Writes the change order as a spreadsheet.
import csv
import ./rules/calendar { month_name }
import ./rules/change_order { Change }
import ./wording { plan_name }

const headings: List<Text> = [
  "Month", "Line", "Department", "Old pool", "New pool", "Old plan", "New plan",
]

pub fn change_order_csv(order: [Change]) -> Text {
  var sheet = csv.Writer.for_people(',')
  sheet.write_row(headings)
  for it in order {
    sheet.write_row([
      month_name(it.month),
      it.name,
      it.department.label,
      it.was.pool.label,
      it.now.pool.label,
      plan_name(it.was.plan),
      plan_name(it.now.plan),
    ])
  }

  sheet.take_text()
}
