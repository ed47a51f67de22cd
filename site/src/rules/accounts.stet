// What a pool's monthly figures should be, worked out straight from the lines and the moves. Only
// claims use this. It keeps no lots, so it shares none of the replay's spending or expiry.
import ./calendar { Month, month_count }
import ./grouping { Move, plan_under, pool_under }
import ./lines { Line }
import ./tariff { Pool, cents_for, roaming_rate }

pub spec fn members(lines: [Line], moves: [Move], pool: Pool, month: Month) -> [Line] {
  lines.filter(line => pool_under(line, month, moves) == pool)
}

// What a line puts into its pool in a month, on the plan that it then has.
pub spec fn granted_by(line: Line, month: Month, moves: [Move]) -> Int {
  line.granted(plan_under(line, month, moves), month)
}

// What it asks of a pool that it's in.
pub spec fn drawn_by(line: Line, pool: Pool, month: Month) -> Int {
  line.home(month) + if pool.covers_roaming { line.roaming(month) } else { 0 }
}

// What it pays for its plan, in cents.
pub spec fn plan_fee_of(line: Line, month: Month, moves: [Move]) -> Int {
  line.owed(plan_under(line, month, moves).fee, month).units
}

// One pool under one grouping.
pub spec data Account { lines: List<Line>, moves: List<Move>, pool: Pool }

pub spec fn Account.members(self, month: Month) -> [Line] { members(@lines, @moves, @pool, month) }

pub spec fn Account.granted(self, month: Month) -> Int {
  claim result >= 0

  @members(month).sum(line => granted_by(line, month, @moves))
}

// The data that's drawn from the pool.
pub spec fn Account.demand(self, month: Month) -> Int {
  @members(month).sum(line => line.home(month))
    + if @pool.covers_roaming { @members(month).sum(line => line.roaming(month)) } else { 0 }
}

// The data that's billed outside it.
pub spec fn Account.roaming(self, month: Month) -> Int {
  if @pool.covers_roaming { 0 } else { @members(month).sum(line => line.roaming(month)) }
}

// The fees are in cents.
pub spec fn Account.plan_fees(self, month: Month) -> Int {
  @members(month).sum(line => plan_fee_of(line, month, @moves))
}

pub spec fn Account.pool_fees(self, month: Month) -> Int {
  @members(month).sum(line => line.owed(@pool.fee, month).units)
}

// The grants of the year's first few months.
pub spec fn Account.grants(self, months: Int) -> [Int] {
  require 0 <= months <= month_count

  range_list(0, months).map(month => @granted(month))
}

// What's still available after the year's first few months. Since the oldest data goes first,
// what's unspent is the newest. So it's all kept, up to the sum of the grants that can still roll
// over.
pub spec fn Account.kept_after(self, months: Int) -> Int {
  require 0 <= months <= month_count
  decreases months

  if months == 0 { return 0 }
  unspent = max(0, @kept_after(months - 1) + @granted(months - 1) - @demand(months - 1))
  min(unspent, @grants(months)[max(0, months - @pool.rollover)..].sum())
}

pub spec fn Account.overage(self, month: Month) -> Int {
  max(0, @demand(month) - @kept_after(month) - @granted(month))
}

// Data is charged to the nearest cent, for each pool and month.
pub spec fn Account.overage_charge(self, month: Month) -> Int {
  cents_for(@overage(month), @pool.overage_rate)
}

pub spec fn Account.roaming_charge(self, month: Month) -> Int {
  cents_for(@roaming(month), roaming_rate)
}

pub spec fn Account.cost(self, month: Month) -> Int {
  @plan_fees(month) + @pool_fees(month) + @roaming_charge(month) + @overage_charge(month)
}

// A figure's total over every month of every pool.
pub spec fn year_sum(figure: fn(Pool, Month) -> Int) -> Int {
  Pool.all.sum(pool => range_list(0, month_count).sum(month => figure(pool, month)))
}

// What the customer owes for the year under a grouping, in cents.
pub spec fn year_cost(lines: [Line], moves: [Move]) -> Int {
  opaque

  year_sum((pool, month) => Account { lines, moves, pool }.cost(month))
}

// A month's overage charges in all pools, in cents.
pub spec fn overage_under(lines: [Line], moves: [Move], month: Month) -> Int {
  opaque

  Pool.all.sum(pool => Account { lines, moves, pool }.overage_charge(month))
}

// The same lines are in both accounts that month, on the same plans.
pub spec fn Account.has_members_of(self, other: Account, month: Month) -> Bool {
  identical(@members(month), other.members(month)) and every line in @members(month) {
    plan_under(line, month, @moves) == plan_under(line, month, other.moves)
  }
}

// Both accounts are given and asked for the same that month, and charge the same fees.
pub spec fn Account.has_load_of(self, other: Account, month: Month) -> Bool {
  @granted(month) == other.granted(month)
    and @demand(month) == other.demand(month)
    and @roaming(month) == other.roaming(month)
    and @plan_fees(month) == other.plan_fees(month)
    and @pool_fees(month) == other.pool_fees(month)
}
