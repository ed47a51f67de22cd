// The steps by which a month's days add up to its demand.
part of daily

proof fn days_add_up(account: Account, month: Month) {
  claim drawn_after(account, month, days_in(month)) == account.demand(month)
  claim every days in 0..=days_in(month) {
    drawn_after(account, month, days) <= account.demand(month)
  }

  (pool, pooled) = (account.pool, account.members(month))
  sum_by_lines(account, month, days_in(month))
  prove every line in pooled {
    line_drawn_after(line, pool, month, days_in(month))
      == line.home(month) + if pool.covers_roaming { line.roaming(month) } else { 0 }
  }

  drawn_never_falls(account, month, days_in(month))
}

spec fn line_drawn_after(line: Line, pool: Pool, month: Month, days: Int) -> Int {
  decreases max(0, days)

  if days <= 0 { return 0 }
  line_drawn_after(line, pool, month, days - 1) + drawn_on(line, pool, month, days - 1)
}

proof fn sum_by_lines(account: Account, month: Month, days: Int) {
  require days >= 0
  claim drawn_after(account, month, days)
    == account.members(month).sum(line => line_drawn_after(line, account.pool, month, days))
  decreases days

  if days > 0 { sum_by_lines(account, month, days - 1) }
}

proof fn drawn_never_falls(account: Account, month: Month, days: Int) {
  require days >= 0
  claim every fewer in 0..=days {
    drawn_after(account, month, fewer) <= drawn_after(account, month, days)
  }

  decreases days

  if days > 0 { drawn_never_falls(account, month, days - 1) }
}
