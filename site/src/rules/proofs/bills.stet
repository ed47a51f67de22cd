// The steps by which a year's statements add up to its accounts.
part of bills

proof fn items_add_up(year: Year) {
  claim year.statements.sum(it => it.load.plan_fees.units)
    == year_sum((pool, month) => year.account(pool).plan_fees(month))
  claim year.statements.sum(it => it.load.pool_fees.units)
    == year_sum((pool, month) => year.account(pool).pool_fees(month))
  claim year.statements.sum(it => cents_for(it.load.roaming, roaming_rate))
    == year_sum((pool, month) => year.account(pool).roaming_charge(month))
  claim year.statements.sum(it => cents_for(it.overage, it.pool.overage_rate))
    == year_sum((pool, month) => year.account(pool).overage_charge(month))

  statements_add_up(
    year,
    it => it.load.plan_fees.units,
    (pool, month) => year.account(pool).plan_fees(month),
  )
  statements_add_up(
    year,
    it => it.load.pool_fees.units,
    (pool, month) => year.account(pool).pool_fees(month),
  )
  statements_add_up(
    year,
    it => cents_for(it.load.roaming, roaming_rate),
    (pool, month) => year.account(pool).roaming_charge(month),
  )
  statements_add_up(
    year,
    it => cents_for(it.overage, it.pool.overage_rate),
    (pool, month) => year.account(pool).overage_charge(month),
  )
}

spec fn stated_cost(it: Statement) -> Int {
  it.load.plan_fees.units
    + it.load.pool_fees.units
    + cents_for(it.load.roaming, roaming_rate)
    + cents_for(it.overage, it.pool.overage_rate)
}

proof fn total_adds_up(year: Year) {
  claim year_cost(year.lines.value, year.moves)
    == year.statements.sum(it => it.load.plan_fees.units)
      + year.statements.sum(it => it.load.pool_fees.units)
      + year.statements.sum(it => cents_for(it.load.roaming, roaming_rate))
      + year.statements.sum(it => cents_for(it.overage, it.pool.overage_rate))

  (lines, moves) = (year.lines.value, year.moves)
  statements_add_up(
    year,
    it => stated_cost(it),
    (pool, month) => Account { lines, moves, pool }.cost(month),
  )
  prove year_cost(lines, moves) == year.statements.sum(it => stated_cost(it)) by {
    unfold year_cost(lines, moves)
  }
}

proof fn statements_add_up(
  year: Year,
  stated: fn(Statement) -> Int,
  figure: fn(Pool, Month) -> Int,
) {
  require every it in year.statements { stated(it) == figure(it.pool, it.month) }
  claim year.statements.sum(stated) == year_sum(figure)

  first_pools_add_up(year, stated, figure, Pool.all.size)
}

proof fn first_pools_add_up(
  year: Year,
  stated: fn(Statement) -> Int,
  figure: fn(Pool, Month) -> Int,
  pools: Int,
) {
  require 0 <= pools <= Pool.all.size
  require every it in year.statements { stated(it) == figure(it.pool, it.month) }
  claim year.statements[..pools * month_count].sum(stated)
    == Pool.all[..pools].sum(pool => range_list(0, month_count).sum(month => figure(pool, month)))
  decreases pools

  if pools > 0 {
    first_pools_add_up(year, stated, figure, pools - 1)
    latest = Pool.all[pools - 1]
    its = year.statements[(pools - 1) * month_count..pools * month_count]
    prove every month, it in its { it.pool == latest and it.month == month }
    prove its.map(stated) == range_list(0, month_count).map(month => figure(latest, month))
    prove its.sum(stated) == range_list(0, month_count).sum(month => figure(latest, month))
  }
}
