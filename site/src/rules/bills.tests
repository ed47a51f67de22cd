import ../customers/worked_example
import ./grouping { Move }

pub fn month_bill(year: Year, month: Month) -> Bill {
  bill_for(year.statements.filter(it => it.month == month))
}

fn year_after(moves: [Move]) -> Year { Year(worked_example.lines(), moves) }

fn outcomes(move: Move) -> List<Text> {
  charges = compare_charges(year_after([]), year_after([move]))
  charges.map(it => "{it.month + 1} {it.pool.label} {it.proposed} {it.outcome().name}")
}

test "the worked example's bill" {
  // Plans cost $110 a month, and Eli's $15 for eight and a half months. Pools cost $13, and his $1.
  // Field is 14 GB over at $15, and Global is 1 GB over at $18.
  bill = year_bill(year_after([]))
  expect bill == Bill { plan_fees: 1447.50, pool_fees: 164.50, roaming: 50.00, overage: 228.00 }
  expect bill.total() == 1890.00
  expect month_bill(year_after([]), 6).total() == 229.00
}

test "a move can avoid charges" {
  expect outcomes(Move { line_ids: [3], to: :pool(:office), from: 5 })
    == ["7 Field 0.00 avoided", "8 Field 0.00 avoided", "10 Global 18.00 unchanged"]
}

test "a move can reduce them" {
  // Ada brings 5 GB to spare each month.
  expect outcomes(Move { line_ids: [1], to: :pool(:field), from: 6 })
    == ["7 Field 15.00 reduced", "8 Field 45.00 reduced", "10 Global 18.00 unchanged"]
}

test "a bad move adds charges that weren't on the bill" {
  // Global has 24 GB in July and uses 23. In August it has 19.
  expect outcomes(Move { line_ids: [3], to: :pool(:global), from: 6 }) == [
    "7 Field 0.00 avoided",
    "8 Field 0.00 avoided",
    "8 Global 72.00 added",
    "10 Global 0.00 avoided",
  ]
}

test "a charge that's a cent higher has increased, whatever its month does" {
  is_month_lower = each(true, false)
  expect Charge { pool: :field, month: 0, billed: 1.00, proposed: 1.01, is_month_lower }.outcome()
    == :increased
}
