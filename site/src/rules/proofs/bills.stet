// The steps by which a year's statements add up to its accounts, and go by months in service.
part of bills

proof fn items_add_up(year: Year) {
  claim year.statements.sum(it => it.load.plan_fees.units)
    == year_sum((pool, month) => year.account(pool).plan_fees(month))
  claim year.statements.sum(it => it.load.pool_fees.units)
    == year_sum((pool, month) => year.account(pool).pool_fees(month))
  claim year.statements.sum(it => cents_for(it.load.roaming, roaming_rate))
    == year_sum((pool, month) => year.account(pool).roaming_charge(month))
  claim year.statements.sum(it => cents_for(it.overage, it.pool.overage_rate))
    == year_sum((pool, month) => year.account(pool).overage_charge(month))

  statements_add_up(
    year,
    it => it.load.plan_fees.units,
    (pool, month) => year.account(pool).plan_fees(month),
  )
  statements_add_up(
    year,
    it => it.load.pool_fees.units,
    (pool, month) => year.account(pool).pool_fees(month),
  )
  statements_add_up(
    year,
    it => cents_for(it.load.roaming, roaming_rate),
    (pool, month) => year.account(pool).roaming_charge(month),
  )
  statements_add_up(
    year,
    it => cents_for(it.overage, it.pool.overage_rate),
    (pool, month) => year.account(pool).overage_charge(month),
  )
}

spec fn stated_cost(it: Statement) -> Int {
  it.load.plan_fees.units
    + it.load.pool_fees.units
    + cents_for(it.load.roaming, roaming_rate)
    + cents_for(it.overage, it.pool.overage_rate)
}

proof fn total_adds_up(year: Year) {
  claim year_cost(year.lines.value, year.moves)
    == year.statements.sum(it => it.load.plan_fees.units)
      + year.statements.sum(it => it.load.pool_fees.units)
      + year.statements.sum(it => cents_for(it.load.roaming, roaming_rate))
      + year.statements.sum(it => cents_for(it.overage, it.pool.overage_rate))

  (lines, moves) = (year.lines.value, year.moves)
  statements_add_up(
    year,
    it => stated_cost(it),
    (pool, month) => Account { lines, moves, pool }.cost(month),
  )
}

proof fn statements_add_up(
  year: Year,
  stated: fn(Statement) -> Int,
  figure: fn(Pool, Month) -> Int,
) {
  require every it in year.statements { stated(it) == figure(it.pool, it.month) }
  claim year.statements.sum(stated) == year_sum(figure)

  first_pools_add_up(year, stated, figure, Pool.all.size)
}

proof fn first_pools_add_up(
  year: Year,
  stated: fn(Statement) -> Int,
  figure: fn(Pool, Month) -> Int,
  pools: Int,
) {
  require 0 <= pools <= Pool.all.size
  require every it in year.statements { stated(it) == figure(it.pool, it.month) }
  claim year.statements[..pools * month_count].sum(stated)
    == Pool.all[..pools].sum(pool => range_list(0, month_count).sum(month => figure(pool, month)))
  decreases pools

  if pools > 0 {
    first_pools_add_up(year, stated, figure, pools - 1)
    latest = Pool.all[pools - 1]
    its = year.statements[(pools - 1) * month_count..pools * month_count]
    prove every month, it in its { it.pool == latest and it.month == month }
    prove its.map(stated) == range_list(0, month_count).map(month => figure(latest, month))
  }
}

// What `compare_charges` claims of its list, for the months and pools that have had their turn.
spec fn is_listed_up_to(charges: [Charge], billed: Year, proposed: Year, turn: Int) -> Bool {
  (every it in charges {
    turn_of(it.pool, it.month) < turn
      and it.is_true_of(billed, proposed)
      and (it.billed > 0 or it.proposed > 0)
  })
    and (every at in 1..charges.size {
      turn_of(charges[at - 1].pool, charges[at - 1].month)
        < turn_of(charges[at].pool, charges[at].month)
    })
    and every month in 0..month_count {
      every pool: Pool {
        if turn_of(pool, month) < turn
            and (cents_charged(billed, pool, month) > 0
              or cents_charged(proposed, pool, month) > 0) {
          any it in charges { it.pool == pool and it.month == month }
        }
      }
    }
}

spec fn charged_in(year: Year, pools: [Pool], month: Month) -> Int {
  pools.sum(pool => cents_charged(year, pool, month))
}

spec fn charged_before(year: Year, months: Int) -> Int {
  require 0 <= months <= month_count

  range_list(0, months).sum(month => charged_in(year, Pool.all, month))
}

// A bill goes by pool and then by month, and the list of charges goes the other way.
proof fn months_add_up(year: Year) {
  claim charged_before(year, month_count)
    == year_sum((pool, month) => year.account(pool).overage_charge(month))
}

proof fn the_accounts_have_every_line(year: Year, month: Month) {
  spec lines = year.lines.value
  claim Pool.all.sum(pool => year.account(pool).plan_fees(month))
    == lines.sum(line => plan_fee_of(line, month, year.moves))
  claim Pool.all.sum(pool => year.account(pool).granted(month))
    == lines.sum(line => granted_by(line, month, year.moves))
  claim Pool.all.sum(pool => year.account(pool).demand(month) + year.account(pool).roaming(month))
    == lines.sum(line => line.home(month)) + lines.sum(line => line.roaming(month))

  sum_by_pools(lines, year.moves, month, line => plan_fee_of(line, month, year.moves))
  sum_by_pools(lines, year.moves, month, line => granted_by(line, month, year.moves))
  sum_by_pools(lines, year.moves, month, line => line.home(month))
  sum_by_pools(lines, year.moves, month, line => line.roaming(month))
}

proof fn sum_by_pools(lines: [Line], moves: [Move], month: Month, figure: fn(Line) -> Int) {
  claim lines.sum(figure)
    == members(lines, moves, :office, month).sum(figure)
      + members(lines, moves, :field, month).sum(figure)
      + members(lines, moves, :global, month).sum(figure)
      + members(lines, moves, :devices, month).sum(figure)
}

proof fn sum_in_service(
  a: Account,
  b: Account,
  month: Month,
  of_a: fn(Line) -> Int,
  of_b: fn(Line) -> Int,
) {
  require identical(a.lines, b.lines) and a.pool == b.pool
  require every line in a.lines {
    (of_a(line) == 0 and of_b(line) == 0)
      or (of_a(line) == of_b(line)
        and pool_under(line, month, a.moves) == pool_under(line, month, b.moves))
  }

  claim a.members(month).sum(of_a) == b.members(month).sum(of_b)
}

// A line that's out of service brings nothing, so its pool and plan don't matter then.
proof fn loads_go_by_months_in_service(a: Account, b: Account, month: Month) {
  require identical(a.lines, b.lines) and a.pool == b.pool
  require are_alike_in_service(a.lines, a.moves, b.moves)
  claim a.has_load_of(b, month)

  prove every line in a.lines {
    is_in_service(line, month)
      or (line.service.days_during(month) == 0
        and line.home(month) == 0
        and line.roaming(month) == 0)
  }

  sum_in_service(
    a,
    b,
    month,
    it => granted_by(it, month, a.moves),
    it => granted_by(it, month, b.moves),
  )
  sum_in_service(
    a,
    b,
    month,
    it => plan_fee_of(it, month, a.moves),
    it => plan_fee_of(it, month, b.moves),
  )
  sum_in_service(
    a,
    b,
    month,
    it => it.owed(a.pool.fee, month).units,
    it => it.owed(b.pool.fee, month).units,
  )
  sum_in_service(a, b, month, it => it.home(month), it => it.home(month))
  sum_in_service(a, b, month, it => it.roaming(month), it => it.roaming(month))
}
