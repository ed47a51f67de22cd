// The steps by which a filter's two sides add up to the year's statements.
part of filter

proof fn a_share_joins_its_side(
  filter: Filter,
  shares: [Share],
  pool: Pool?,
  at: Int,
  is_picked: Bool,
) {
  require 0 <= at < shares.size

  spec share = shares[at]
  spec before = filter.side(shares[..at], pool, is_picked)
  spec joins = filter.counts(share.pool, share.month, pool)
    and filter.picks(share.department, share.band) == is_picked
  claim identical(
    filter.side(shares[..at + 1], pool, is_picked),
    if joins { before + [share] } else { before },
  )
}

proof fn the_sides_make_the_whole(filter: Filter, shares: [Share], pool: Pool?, tally: Tally) {
  require tally.shown.is_total_of(filter.side(shares, pool, true))
  require tally.others.is_total_of(filter.side(shares, pool, false))
  claim tally.adds_up_to(shares.filter(it => filter.counts(it.pool, it.month, pool)))

  sum_by_sides(filter, shares, pool, it => it.amounts.granted)
  sum_by_sides(filter, shares, pool, it => it.amounts.used)
  sum_by_sides(filter, shares, pool, it => it.amounts.overage)
  sum_by_sides(filter, shares, pool, it => it.amounts.charge.units)
  sum_by_sides(filter, shares, pool, it => it.amounts.expired)
}

proof fn sum_by_sides(filter: Filter, shares: [Share], pool: Pool?, figure: fn(Share) -> Int) {
  claim filter.side(shares, pool, true).sum(figure) + filter.side(shares, pool, false).sum(figure)
    == shares.filter(it => filter.counts(it.pool, it.month, pool)).sum(figure)
}

proof fn sum_by_statements(
  filter: Filter,
  year: Year,
  pool: Pool?,
  shares: [Share],
  figure: fn(Share) -> Int,
  stated: fn(Statement) -> Int,
) {
  require every it in year.statements { shares_in(shares, it).sum(figure) == stated(it) }
  claim shares.filter(it => filter.counts(it.pool, it.month, pool)).sum(figure)
    == year.statements.filter(it => filter.counts(it.pool, it.month, pool)).sum(stated)

  sum_by_first_statements(filter, year, pool, shares, figure, stated, year.statements.size)
}

spec fn counted_before(filter: Filter, shares: [Share], pool: Pool?, done: Int) -> [Share] {
  shares.filter(
    it => filter.counts(it.pool, it.month, pool) and Int(it.pool) * month_count + it.month < done
  )
}

proof fn sum_by_first_statements(
  filter: Filter,
  year: Year,
  pool: Pool?,
  shares: [Share],
  figure: fn(Share) -> Int,
  stated: fn(Statement) -> Int,
  done: Int,
) {
  require 0 <= done <= year.statements.size
  require every it in year.statements { shares_in(shares, it).sum(figure) == stated(it) }
  claim counted_before(filter, shares, pool, done).sum(figure)
    == year.statements[..done].filter(it => filter.counts(it.pool, it.month, pool)).sum(stated)
  decreases done

  if done > 0 {
    sum_by_first_statements(filter, year, pool, shares, figure, stated, done - 1)
    one_more_is_counted(filter, shares, pool, figure, year.statements[done - 1], done - 1)
  }
}

proof fn one_more_is_counted(
  filter: Filter,
  shares: [Share],
  pool: Pool?,
  figure: fn(Share) -> Int,
  next: Statement,
  done: Int,
) {
  require done == Int(next.pool) * month_count + next.month
  claim counted_before(filter, shares, pool, done + 1).sum(figure)
    == counted_before(filter, shares, pool, done).sum(figure)
      + if filter.counts(next.pool, next.month, pool) {
        shares_in(shares, next).sum(figure)
      } else {
        0
      }
}
