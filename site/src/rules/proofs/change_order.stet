// The steps by which the order has the right rows, and gives the proposed bill once it's carried
// out.
part of change_order

proof fn sorting_keeps_the_rows(order: [Change], sorted: [Change], lines: [Line], moves: [Move]) {
  require is_permutation(order, sorted) and are_rows_for(order, lines, moves)
  claim are_rows_for(sorted, lines, moves)
  claim if has_no_repeats(order) { has_no_repeats(sorted) }
}

// What the last of a line's rows up to this month leaves it with.
spec fn setup_after(order: [Change], line: Line, month: Int) -> Setup {
  decreases order.size

  row = order.last() else return Setup { pool: line.pool, plan: line.plan }
  if row.line_id == line.id and row.month <= month { return row.now }
  setup_after(order[..order.size - 1], line, month)
}

proof fn the_last_row_wins(order: [Change], line: Line, month: Month) {
  require every row in order { row.line_id != line.id or line.may_have(row.now.plan) }
  claim setup_under(line, month, carried_out(order)) == setup_after(order, line, month)

  if order.size > 0 { the_last_row_wins(order[..order.size - 1], line, month) }
}

proof fn a_month_without_a_row(order: [Change], line: Line, month: Month) {
  require every row in order { row.line_id != line.id or row.month != month }
  claim setup_after(order, line, month) == setup_after(order, line, month - 1)

  if order.size > 0 { a_month_without_a_row(order[..order.size - 1], line, month) }
}

proof fn before_the_first_row(order: [Change], line: Line) {
  claim setup_after(order, line, -1) == Setup { pool: line.pool, plan: line.plan }
}

proof fn a_month_with_a_row(order: [Change], line: Line, month: Month, now: Setup) {
  require any row in order { row.line_id == line.id and row.month == month }
  require every row in order {
    row.line_id != line.id or row.month != month or row.now == now
  }

  require each_line_goes_by_month(order)
  claim setup_after(order, line, month) == now

  last = order[order.size - 1]
  if last.line_id != line.id or last.month != month {
    a_month_with_a_row(order[..order.size - 1], line, month, now)
  }
}

spec fn has_rows_of(order: [Change], line: Line, moves: [Move]) -> Bool {
  (every row in order { row.line_id != line.id or row.is_true_of(line, moves) })
    and has_each_row_of(order, line, moves)
    and each_line_goes_by_month(order)
}

// Until it leaves, a line has what's proposed. Before it joins, it has what it was billed on.
proof fn the_rows_follow_a_line(order: [Change], line: Line, moves: [Move], month: Month) {
  require has_rows_of(order, line, moves) and days_before(month) <= line.service.last
  claim setup_after(order, line, month)
    == if is_in_service(line, month) {
      setup_under(line, month, moves)
    } else {
      Setup { pool: line.pool, plan: line.plan }
    }

  decreases month

  if month > 0 {
    the_rows_follow_a_line(order, line, moves, month - 1)
  } else {
    before_the_first_row(order, line)
  }

  // The earlier rows leave the line with just what this month is compared with.
  prove setup_after(order, line, month - 1) == setup_before(line, month, moves)
  if needs_a_row(line, month, moves) {
    a_month_with_a_row(order, line, month, setup_under(line, month, moves))
  } else {
    a_month_without_a_row(order, line, month)
  }
}

spec fn are_alike_in_service(lines: [Line], these: [Move], those: [Move]) -> Bool {
  every line in lines {
    every month in 0..month_count {
      if is_in_service(line, month) {
        setup_under(line, month, these) == setup_under(line, month, those)
      }
    }
  }
}

proof fn the_order_sets_up_a_line(order: [Change], line: Line, moves: [Move], month: Month) {
  require has_rows_of(order, line, moves)
  claim if is_in_service(line, month) {
    setup_under(line, month, carried_out(order)) == setup_under(line, month, moves)
  }

  if is_in_service(line, month) {
    the_last_row_wins(order, line, month)
    the_rows_follow_a_line(order, line, moves, month)
  }
}

proof fn the_order_sets_up_every_line(order: [Change], lines: [Line], moves: [Move]) {
  require have_own_ids(lines)
    and are_rows_for(order, lines, moves)
    and each_line_goes_by_month(order)
  claim are_alike_in_service(lines, carried_out(order), moves)

  prove every line in lines {
    every month in 0..month_count {
      if is_in_service(line, month) {
        setup_under(line, month, carried_out(order)) == setup_under(line, month, moves)
      }
    }
  } by {
    the_order_sets_up_a_line(order, line, moves, month)
  }
}

proof fn sum_in_service(
  a: Account,
  b: Account,
  month: Month,
  of_a: fn(Line) -> Int,
  of_b: fn(Line) -> Int,
) {
  require identical(a.lines, b.lines) and a.pool == b.pool
  require every line in a.lines {
    (of_a(line) == 0 and of_b(line) == 0)
      or (of_a(line) == of_b(line)
        and pool_under(line, month, a.moves) == pool_under(line, month, b.moves))
  }

  claim a.members(month).sum(of_a) == b.members(month).sum(of_b)
}

// A line that's out of service brings nothing, so its pool and plan don't matter then.
proof fn loads_go_by_months_in_service(a: Account, b: Account, month: Month) {
  require identical(a.lines, b.lines) and a.pool == b.pool
  require are_alike_in_service(a.lines, a.moves, b.moves)
  claim a.has_load_of(b, month)

  prove every line in a.lines {
    is_in_service(line, month)
      or (line.service.days_during(month) == 0
        and line.home(month) == 0
        and line.roaming(month) == 0)
  }

  sum_in_service(
    a,
    b,
    month,
    it => granted_by(it, month, a.moves),
    it => granted_by(it, month, b.moves),
  )
  sum_in_service(
    a,
    b,
    month,
    it => plan_fee_of(it, month, a.moves),
    it => plan_fee_of(it, month, b.moves),
  )
  sum_in_service(
    a,
    b,
    month,
    it => it.owed(a.pool.fee, month).units,
    it => it.owed(b.pool.fee, month).units,
  )
  sum_in_service(a, b, month, it => it.home(month), it => it.home(month))
  sum_in_service(a, b, month, it => it.roaming(month), it => it.roaming(month))
}

proof fn bills_go_by_months_in_service(one: Year, other: Year) {
  require identical(one.lines, other.lines)
  require are_alike_in_service(one.lines.value, one.moves, other.moves)
  claim year_bill(one) == year_bill(other)

  prove every at, this in one.statements { identical(this, other.statements[at]) } by {
    (a, b) = (one.account(this.pool), other.account(this.pool))
    prove every month in 0..month_count { a.has_load_of(b, month) } by {
      loads_go_by_months_in_service(a, b, month)
    }

    same_loads_give_the_same_statement(one, other, this.pool, this.month)
  }
}
