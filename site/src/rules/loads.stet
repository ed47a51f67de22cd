// What a pool's lines put into it and take out of it in one month.
import fields
import ./accounts { Account, drawn_by, granted_by, members, plan_fee_of }
import ./calendar { Month }
import ./grouping { Move, plan_of, plan_under, pool_of }
import ./lines { Line }
import ./tariff { Megabytes, Plan, Pool, Usd }

// A line's month. `granted` is what it put into its pool, on this plan. `drawn` is what it asked of
// the pool, which leaves out any roaming that's billed apart.
pub data LineMonth { plan: Plan, granted: Megabytes, drawn: Megabytes }
pub LineMonth is fields.Fields

// `pool` is the one that the line is then in, which every caller has already looked up.
pub fn line_month(line: Line, pool: Pool, month: Month, moves: [Move]) -> LineMonth {
  claim result.plan == plan_under(line, month, moves)
  claim result.granted == granted_by(line, month, moves)
  claim result.drawn == drawn_by(line, pool, month)

  plan = plan_of(line, month, moves)
  drawn = line.usage[month].total.drawn_from(pool)
  LineMonth { plan, granted: line.granted(plan, month), drawn }
}

// `demand` is the data to be drawn from the pool, and `roaming` is what's billed outside it.
pub data Load {
  granted: Megabytes = 0,
  demand: Megabytes = 0,
  roaming: Megabytes = 0,
  plan_fees: Usd = 0,
  pool_fees: Usd = 0,
}

pub spec fn Load.agrees_with(self, account: Account, month: Month) -> Bool {
  @granted == account.granted(month)
    and @demand == account.demand(month)
    and @roaming == account.roaming(month)
    and @plan_fees.units == account.plan_fees(month)
    and @pool_fees.units == account.pool_fees(month)
}

pub fn load_of(lines: [Line], moves: [Move], pool: Pool, month: Month) -> Load {
  claim result.agrees_with(Account { lines, moves, pool }, month)

  var load = Load {}
  for at, line in lines {
    spec done = members(lines[..at], moves, pool, month)
    spec abroad = done.sum(it => it.roaming(month))

    invariant load.granted == done.sum(it => granted_by(it, month, moves))
    invariant load.demand + load.roaming == done.sum(it => it.home(month)) + abroad
    invariant load.roaming == if pool.covers_roaming { 0 } else { abroad }
    invariant load.plan_fees.units == done.sum(it => plan_fee_of(it, month, moves))
    invariant load.pool_fees.units == done.sum(it => it.owed(pool.fee, month).units)

    if pool_of(line, month, moves) != pool { continue }
    own = line_month(line, pool, month, moves)
    load.granted += own.granted
    load.demand += own.drawn
    load.roaming += line.usage[month].total.billed_outside(pool)
    load.plan_fees += line.owed(own.plan.fee, month)
    load.pool_fees += line.owed(pool.fee, month)
  }

  load
}

// However the lines are grouped, each is in exactly one pool. So no allowance or usage appears,
// vanishes or is counted twice.
pub proof fn each_line_is_in_one_pool(lines: [Line], moves: [Move], month: Month) {
  claim is_permutation(
    lines,
    members(lines, moves, :office, month)
      + members(lines, moves, :field, month)
      + members(lines, moves, :global, month)
      + members(lines, moves, :devices, month),
  )
}
