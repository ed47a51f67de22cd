// Prices a replayed year, and compares the overage charges of two groupings.
import ./accounts { Account, granted_by, members, overage_under, plan_fee_of, year_cost, year_sum }
import ./calendar { Month, month_count }
import ./grouping {
  Move, are_alike_in_service, only_plan_changes_set_a_plan, plan_changes, plan_under, pool_under,
  same_grouping,
}
import ./lines { Line, is_in_service }
import ./replay { Statement, Year, same_loads_give_the_same_statement }
import ./tariff { Pool, Usd, cents_for, price, roaming_rate }

part proofs/bills

pub data Bill { plan_fees: Usd, pool_fees: Usd, roaming: Usd, overage: Usd }

pub fn Bill.total(self) -> Usd { @plan_fees + @pool_fees + @roaming + @overage }

pub fn overage_charge(statement: Statement) -> Usd {
  // A pool is charged exactly when its lines used more than it had.
  claim (result > 0)
    == (statement.load.demand > statement.opening.lots.sum() + statement.load.granted)
  claim result >= 0
  claim result.units == cents_for(statement.overage, statement.pool.overage_rate)

  price(statement.overage, statement.pool.overage_rate)
}

pub fn bill_for(statements: [Statement]) -> Bill {
  // Each item on a bill is the sum of that item on its statements.
  claim result.plan_fees.units == statements.sum(it => it.load.plan_fees.units)
  claim result.pool_fees.units == statements.sum(it => it.load.pool_fees.units)
  claim result.roaming.units == statements.sum(it => cents_for(it.load.roaming, roaming_rate))
  claim result.overage.units == statements.sum(it => cents_for(it.overage, it.pool.overage_rate))

  Bill {
    plan_fees: statements.sum(it => it.load.plan_fees),
    pool_fees: statements.sum(it => it.load.pool_fees),
    roaming: statements.sum(it => price(it.load.roaming, roaming_rate)),
    overage: statements.sum(overage_charge),
  }
}

pub fn year_bill(year: Year) -> Bill {
  // Every month of every pool is on the bill, once.
  claim result.plan_fees.units == year_sum((pool, month) => year.account(pool).plan_fees(month))
  claim result.pool_fees.units == year_sum((pool, month) => year.account(pool).pool_fees(month))
  claim result.roaming.units == year_sum((pool, month) => year.account(pool).roaming_charge(month))
  claim result.overage.units == year_sum((pool, month) => year.account(pool).overage_charge(month))
  claim result.total().units == year_cost(year.lines.value, year.moves)

  proof items_add_up(year)
  proof total_adds_up(year)
  bill_for(year.statements)
}

// How much less the second year's bill is. It's negative if that bill is the larger.
pub fn saving_between(before: Year, after: Year) -> Usd {
  claim result.units
    == year_cost(before.lines.value, before.moves) - year_cost(after.lines.value, after.moves)

  year_bill(before).total() - year_bill(after).total()
}

// How much one more move would take off this year's bill.
pub fn saving_from(move: Move, year: Year) -> Usd {
  spec lines = year.lines.value
  claim result.units == year_cost(lines, year.moves) - year_cost(lines, year.moves + [move])

  saving_between(year, year.regrouped(year.moves + [move]))
}

// The saving that a move's button promises. It's none if its lines are all there already, or if one
// of them may not make it.
pub fn preview(move: Move, year: Year) -> Usd? {
  spec lines = year.lines.value
  claim (result is none)
    == (not move.is_allowed(lines) or same_grouping(lines, year.moves, year.moves + [move]))

  // It's what the bill falls by, once the move has been added to the proposal.
  claim if result is some(saving) {
    saving.units == year_cost(lines, year.moves) - year_cost(lines, year.moves + [move])
  }

  if not move.is_allowed(year.lines.value) { return none }
  if move.trimmed(year.lines.value, year.moves) is none { return none }
  saving_from(move, year)
}

// One pool's overage charge for one month, under each of the two groupings.
pub data Charge {
  pool: Pool,
  month: Month,
  billed: Usd,
  proposed: Usd,
  // Whether the month's overage, in all pools, is lower on the proposed bill.
  is_month_lower: Bool,
}

pub table Outcome | label: Str {
  avoided         | "Avoided"
  reduced         | "Reduced"
  shifted         | "Shifted"
  unchanged       | "Unchanged"
  increased       | "Increased"
  added           | "New"
}

pub fn Charge.outcome(self) -> Outcome {
  // A customer is told that a charge is avoided only if there was one, none of it is left, and
  // its month has less overage.
  claim (result == :avoided) == (@billed > 0 and @proposed == 0 and @is_month_lower)
  claim (result == :added) == (@billed == 0 and @proposed != 0)
  claim (result == :unchanged) == (@billed == @proposed)

  // A charge that has gone up is never shown as good news, and nor is one whose month is no better.
  claim if @billed >= 0 and @proposed >= 0 {
    (result is :avoided | :reduced) == (@proposed < @billed and @is_month_lower)
      and (result == :shifted) == (@proposed < @billed and not @is_month_lower)
  }

  if @proposed == @billed { return :unchanged }
  if @billed == 0 { return :added }
  if @proposed > @billed { return :increased }
  if not @is_month_lower { return :shifted }
  if @proposed == 0 { :avoided } else { :reduced }
}

// Where a charge comes in the list, which goes by month and then by pool.
spec fn turn_of(pool: Pool, month: Int) -> Int { month * Pool.all.size + Int(pool) }

spec fn cents_charged(year: Year, pool: Pool, month: Month) -> Int {
  opaque

  claim result >= 0

  year.account(pool).overage_charge(month)
}

// A month's overage is the sum of its charges in all pools.
spec fn month_overage(year: Year, month: Month) -> Int {
  Pool.all.sum(pool => cents_charged(year, pool, month))
}

spec fn Charge.is_true_of(self, billed: Year, proposed: Year) -> Bool {
  @billed.units == cents_charged(billed, @pool, @month)
    and @proposed.units == cents_charged(proposed, @pool, @month)
    and @is_month_lower == (month_overage(proposed, @month) < month_overage(billed, @month))
}

// Every charge that's on either bill, in order of month.
pub fn compare_charges(billed: Year, proposed: Year) -> List<Charge> {
  // Each one is real, none comes twice, and none is missing.
  claim every it in result {
    it.is_true_of(billed, proposed) and (it.billed > 0 or it.proposed > 0)
  }

  claim every at in 1..result.size {
    turn_of(result[at - 1].pool, result[at - 1].month) < turn_of(result[at].pool, result[at].month)
  }

  claim every month in 0..month_count {
    every pool: Pool {
      if cents_charged(billed, pool, month) > 0 or cents_charged(proposed, pool, month) > 0 {
        any it in result { it.pool == pool and it.month == month }
      }
    }
  }

  // The two columns add up to the overage on the two bills.
  claim result.sum(it => it.billed.units) == year_bill(billed).overage.units
  claim result.sum(it => it.proposed.units) == year_bill(proposed).overage.units

  // A charge is good news exactly when it has fallen, and the customer would pay less overage in
  // its month.
  claim every it in result {
    (it.outcome() is :avoided | :reduced)
      == (it.proposed < it.billed
        and month_overage(proposed, it.month) < month_overage(billed, it.month))
  }

  var charges = List<Charge>()
  for month in 0..month_count {
    invariant charges.sum(it => it.billed.units) == charged_before(billed, month)
    invariant charges.sum(it => it.proposed.units) == charged_before(proposed, month)

    for done, pool in Pool.all {
      invariant is_listed_up_to(charges, billed, proposed, month * Pool.all.size + done)
      invariant charges.sum(it => it.billed.units)
        == charged_before(billed, month) + charged_in(billed, Pool.all[..done], month)
      invariant charges.sum(it => it.proposed.units)
        == charged_before(proposed, month) + charged_in(proposed, Pool.all[..done], month)

      charge = charge_for(billed, proposed, pool, month)
      if charge.billed > 0 or charge.proposed > 0 { charges.push(charge) }
    }
  }

  proof months_add_up(billed)
  proof months_add_up(proposed)
  charges
}

fn charge_for(billed: Year, proposed: Year, pool: Pool, month: Month) -> Charge {
  claim result.pool == pool and result.month == month and result.is_true_of(billed, proposed)

  Charge {
    pool,
    month,
    billed: overage_charge(billed.statement(pool, month)),
    proposed: overage_charge(proposed.statement(pool, month)),
    is_month_lower: overage_in(proposed, month) < overage_in(billed, month),
  }
}

fn overage_in(year: Year, month: Month) -> Usd {
  claim result.units == month_overage(year, month)
  claim result.units == overage_under(year.lines.value, year.moves, month)

  Pool.all.sum(pool => overage_charge(year.statement(pool, month)))
}

// Whether some month's overage, in all pools, is higher in the second year.
pub fn raises_overage(before: Year, after: Year) -> Bool {
  claim result == any month in 0..month_count {
    overage_under(after.lines.value, after.moves, month)
      > overage_under(before.lines.value, before.moves, month)
  }

  for month in 0..month_count {
    if overage_in(after, month) > overage_in(before, month) { return true }
  }

  false
}

// A saving never comes from losing a line. Whatever the moves, a month's statements have all the
// fees and allowance of the plans that the lines are then on, and all the data that they used.
pub proof fn no_move_loses_a_line(year: Year, month: Month) {
  spec lines = year.lines.value
  spec loads = Pool.all.map(pool => year.statement(pool, month).load)
  claim loads.sum(it => it.plan_fees.units)
    == lines.sum(line => plan_fee_of(line, month, year.moves))
  claim loads.sum(it => Int(it.granted)) == lines.sum(line => granted_by(line, month, year.moves))
  claim loads.sum(it => it.demand + it.roaming)
    == lines.sum(line => line.home(month)) + lines.sum(line => line.roaming(month))

  prove loads.sum(it => it.plan_fees.units)
    == Pool.all.sum(pool => year.account(pool).plan_fees(month))
  prove loads.sum(it => Int(it.granted)) == Pool.all.sum(pool => year.account(pool).granted(month))
  prove loads.sum(it => it.demand + it.roaming)
    == Pool.all.sum(pool => year.account(pool).demand(month) + year.account(pool).roaming(month))
  the_accounts_have_every_line(year, month)
}

// Moving between pools never alters a month's allowance or plan fees, whichever such moves are
// added or removed, and wherever they come among the plan changes.
pub proof fn only_plan_changes_alter_allowance(one: Year, other: Year, month: Month) {
  require identical(one.lines, other.lines)
  require identical(plan_changes(one.moves), plan_changes(other.moves))

  spec these = Pool.all.map(pool => one.statement(pool, month).load)
  spec those = Pool.all.map(pool => other.statement(pool, month).load)
  claim these.sum(it => it.plan_fees.units) == those.sum(it => it.plan_fees.units)
  claim these.sum(it => Int(it.granted)) == those.sum(it => Int(it.granted))

  no_move_loses_a_line(one, month)
  no_move_loses_a_line(other, month)
  prove every line in one.lines.value {
    plan_under(line, month, one.moves) == plan_under(line, month, other.moves)
  } by {
    only_plan_changes_set_a_plan(line, month, one.moves)
    only_plan_changes_set_a_plan(line, month, other.moves)
  }
}

// A line's pool and plan make no difference to the bill in a month when it's out of service.
pub proof fn bills_go_by_months_in_service(one: Year, other: Year) {
  require identical(one.lines, other.lines)
  require are_alike_in_service(one.lines.value, one.moves, other.moves)
  claim year_bill(one) == year_bill(other)

  prove every at, this in one.statements { identical(this, other.statements[at]) } by {
    (a, b) = (one.account(this.pool), other.account(this.pool))
    prove every month in 0..month_count { a.has_load_of(b, month) } by {
      loads_go_by_months_in_service(a, b, month)
    }

    same_loads_give_the_same_statement(one, other, this.pool, this.month)
  }
}
