// The steps by which a pool's lots agree with its account.
part of replay

proof fn keeps_the_newest(it: Statement, grants: [Int]) {
  require grants.size > 0 and it.opening.is_left_from(grants[..grants.size - 1])
  require it.load.granted == grants[grants.size - 1]

  spec first_kept = max(0, grants.size - it.pool.rollover)
  claim it.closing.is_left_from(grants)
  claim it.closing.lots.sum() <= grants[first_kept..].sum()
  claim it.expired == 0 or it.closing.lots.sum() == grants[first_kept..].sum()
}

proof fn a_month_that_starts_right_ends_right(it: Statement, account: Account) {
  require it.pool == account.pool and it.load.agrees_with(account, it.month)
  require it.opening.lots.sum() == account.kept_after(it.month)
  require it.opening.is_left_from(account.grants(it.month))
  claim it.agrees_with(account)

  keeps_the_newest(it, account.grants(it.month + 1))
}
