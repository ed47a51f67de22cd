// The steps by which a pool's lots agree with its account, and depend on nothing else.
part of replay

proof fn keeps_the_newest(it: Statement, grants: [Int]) {
  require grants.size > 0 and it.opening.is_left_from(grants[..grants.size - 1])
  require it.load.granted == grants[grants.size - 1]

  spec first_kept = max(0, grants.size - it.pool.rollover)
  claim it.closing.is_left_from(grants)
  claim it.closing.lots.sum() <= grants[first_kept..].sum()
  claim it.expired == 0 or it.closing.lots.sum() == grants[first_kept..].sum()
}

proof fn a_month_that_starts_right_ends_right(it: Statement, account: Account) {
  require it.pool == account.pool and it.load.agrees_with(account, it.month)
  require it.opening.lots.sum() == account.kept_after(it.month)
  require it.opening.is_left_from(account.grants(it.month))
  claim it.agrees_with(account)

  keeps_the_newest(it, account.grants(it.month + 1))
}

// The oldest data goes first, so there's only one way to have a given total left.
proof fn the_total_decides_the_lots(one: Balance, other: Balance, grants: [Int]) {
  require one.is_left_from(grants) and other.is_left_from(grants)
  require one.lots.sum() == other.lots.sum()
  claim identical(one.lots, other.lots)

  // Whichever has more of one lot has at least as much of every other.
  prove (every i in 0..grants.size { one.lots[i] <= other.lots[i] })
    or every i in 0..grants.size { other.lots[i] <= one.lots[i] }
}

proof fn same_members_bring_the_same(a: Account, b: Account, month: Month) {
  require a.pool == b.pool and a.has_members_of(b, month)
  claim a.has_load_of(b, month)
}
