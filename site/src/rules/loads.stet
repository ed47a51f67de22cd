// What a pool's lines put into it and take out of it in one month.
import ./accounts { Account, granted_by, members, plan_fee_of }
import ./calendar { Month }
import ./grouping { Move, plan_of, pool_of }
import ./lines { Line, Use }
import ./tariff { Megabytes, Pool, Usd }

// `demand` is the data to be drawn from the pool, and `roaming` is what's billed outside it.
pub data Load {
  granted: Megabytes = 0,
  demand: Megabytes = 0,
  roaming: Megabytes = 0,
  plan_fees: Usd = 0,
  pool_fees: Usd = 0,
}

pub spec fn Load.agrees_with(self, account: Account, month: Month) -> Bool {
  @granted == account.granted(month)
    and @demand == account.demand(month)
    and @roaming == account.roaming(month)
    and @plan_fees.units == account.plan_fees(month)
    and @pool_fees.units == account.pool_fees(month)
}

pub fn load_of(lines: [Line], moves: [Move], pool: Pool, month: Month) -> Load {
  claim result.agrees_with(Account { lines, moves, pool }, month)

  var load = Load {}, use = Use {}
  for at, line in lines {
    spec done = members(lines[..at], moves, pool, month)

    invariant load.granted == done.sum(it => granted_by(it, month, moves))
    invariant use.home == done.sum(it => it.home(month))
    invariant use.roaming == done.sum(it => it.roaming(month))
    invariant load.plan_fees.units == done.sum(it => plan_fee_of(it, month, moves))
    invariant load.pool_fees.units == done.sum(it => it.owed(pool.fee, month).units)

    if pool_of(line, month, moves) != pool { continue }
    plan = plan_of(line, month, moves)
    use.home += line.home(month)
    use.roaming += line.roaming(month)
    load.granted += line.granted(plan, month)
    load.plan_fees += line.owed(plan.fee, month)
    load.pool_fees += line.owed(pool.fee, month)
  }

  Load { ..load, demand: use.drawn_from(pool), roaming: use.billed_outside(pool) }
}

// However the lines are grouped, each is in exactly one pool. So no allowance or usage appears,
// vanishes or is counted twice.
pub proof fn each_line_is_in_one_pool(lines: [Line], moves: [Move], month: Month) {
  claim is_permutation(
    lines,
    members(lines, moves, :office, month)
      + members(lines, moves, :field, month)
      + members(lines, moves, :global, month)
      + members(lines, moves, :devices, month),
  )
}
