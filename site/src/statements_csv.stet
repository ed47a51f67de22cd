// Writes every pool's monthly statements as a spreadsheet.
import csv
import ./rules/bills { bill_for }
import ./rules/calendar { month_name }
import ./rules/replay { Statement, Year }

const headings: List<Text> = [
  "Grouping", "Pool", "Month", "Rolled in (MB)", "Granted (MB)", "Allowance used (MB)",
  "Expired (MB)", "Rolled on (MB)", "Overage (MB)", "Billed roaming (MB)", "Plan fees ($)",
  "Pool fees ($)", "Roaming ($)", "Overage ($)", "Total ($)",
]

pub fn statements_csv(billed: Year, proposed: Year) -> Text {
  var sheet = csv.Writer.for_people(',')
  sheet.write_row(headings)
  for statement in billed.statements { sheet.write_row(cells("As billed", statement)) }
  if not proposed.moves.is_empty() {
    for statement in proposed.statements { sheet.write_row(cells("Proposed", statement)) }
  }

  sheet.take_text()
}

fn cells(grouping: Str, it: Statement) -> List<Text> {
  bill = bill_for([it])
  names: List<Text> = [grouping, it.pool.label, month_name(it.month)]
  megabytes = [
    it.opening.available(),
    it.load.granted,
    it.used,
    it.expired,
    it.closing.available(),
    it.overage,
    it.load.roaming,
  ]
  money = [bill.plan_fees, bill.pool_fees, bill.roaming, bill.overage, bill.total()]
  names + megabytes.map(amount => "{amount}") + money.map(amount => "{amount}")
}
