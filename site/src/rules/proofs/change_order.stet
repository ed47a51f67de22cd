// The steps by which the order has the right rows, and gives the proposed bill once it's carried
// out.
part of change_order

proof fn sorting_keeps_the_rows(order: [Change], sorted: [Change], lines: [Line], moves: [Move]) {
  require is_permutation(order, sorted) and are_rows_for(order, lines, moves)
  claim are_rows_for(sorted, lines, moves)
  claim if has_no_repeats(order) { has_no_repeats(sorted) }
}

// What the last of a line's rows up to this month leaves it with.
spec fn setup_after(order: [Change], line: Line, month: Int) -> Setup {
  decreases order.size

  row = order.last() else return Setup { pool: line.pool, plan: line.plan }
  if row.line_id == line.id and row.month <= month { return row.now }
  setup_after(order[..order.size - 1], line, month)
}

proof fn the_last_row_wins(order: [Change], line: Line, month: Month) {
  require every row in order { row.line_id != line.id or line.may_have(row.now.plan) }
  claim setup_under(line, month, carried_out(order)) == setup_after(order, line, month)

  if order.size > 0 { the_last_row_wins(order[..order.size - 1], line, month) }
}

proof fn a_month_without_a_row(order: [Change], line: Line, month: Month) {
  require every row in order { row.line_id != line.id or row.month != month }
  claim setup_after(order, line, month) == setup_after(order, line, month - 1)

  if order.size > 0 { a_month_without_a_row(order[..order.size - 1], line, month) }
}

proof fn before_the_first_row(order: [Change], line: Line) {
  claim setup_after(order, line, -1) == Setup { pool: line.pool, plan: line.plan }
}

proof fn a_month_with_a_row(order: [Change], line: Line, month: Month, now: Setup) {
  require any row in order { row.line_id == line.id and row.month == month }
  require every row in order {
    row.line_id != line.id or row.month != month or row.now == now
  }

  require each_line_goes_by_month(order)
  claim setup_after(order, line, month) == now

  last = order[order.size - 1]
  if last.line_id != line.id or last.month != month {
    a_month_with_a_row(order[..order.size - 1], line, month, now)
  }
}

spec fn has_rows_of(order: [Change], line: Line, moves: [Move]) -> Bool {
  (every row in order { row.line_id != line.id or row.is_true_of(line, moves) })
    and has_each_row_of(order, line, moves)
    and each_line_goes_by_month(order)
}

// Until it leaves, a line has what's proposed. Before it joins, it has what it was billed on.
proof fn the_rows_follow_a_line(order: [Change], line: Line, moves: [Move], month: Month) {
  require has_rows_of(order, line, moves) and days_before(month) <= line.service.last
  claim setup_after(order, line, month)
    == if is_in_service(line, month) {
      setup_under(line, month, moves)
    } else {
      Setup { pool: line.pool, plan: line.plan }
    }

  decreases month

  if month > 0 {
    the_rows_follow_a_line(order, line, moves, month - 1)
  } else {
    before_the_first_row(order, line)
  }

  // The earlier rows leave the line with just what this month is compared with.
  prove setup_after(order, line, month - 1) == setup_before(line, month, moves)
  if needs_a_row(line, month, moves) {
    a_month_with_a_row(order, line, month, setup_under(line, month, moves))
  } else {
    a_month_without_a_row(order, line, month)
  }
}

proof fn the_order_sets_up_a_line(order: [Change], line: Line, moves: [Move], month: Month) {
  require has_rows_of(order, line, moves)
  claim if is_in_service(line, month) {
    setup_under(line, month, carried_out(order)) == setup_under(line, month, moves)
  }

  if is_in_service(line, month) {
    the_last_row_wins(order, line, month)
    the_rows_follow_a_line(order, line, moves, month)
  }
}

proof fn the_order_sets_up_every_line(order: [Change], lines: [Line], moves: [Move]) {
  require have_own_ids(lines)
    and are_rows_for(order, lines, moves)
    and each_line_goes_by_month(order)
  claim are_alike_in_service(lines, carried_out(order), moves)

  prove every line in lines {
    every month in 0..month_count {
      if is_in_service(line, month) {
        setup_under(line, month, carried_out(order)) == setup_under(line, month, moves)
      }
    }
  } by {
    the_order_sets_up_a_line(order, line, moves, month)
  }
}
