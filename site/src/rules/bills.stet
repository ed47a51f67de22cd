// Prices a replayed year, and compares the overage charges of two groupings.
import ./accounts { Account, year_cost, year_sum }
import ./calendar { Month, month_count }
import ./grouping { Move }
import ./replay { Statement, Year }
import ./tariff { Pool, Usd, cents_for, price, roaming_rate }

part proofs/bills

pub data Bill { plan_fees: Usd, pool_fees: Usd, roaming: Usd, overage: Usd }

pub fn Bill.total(self) -> Usd { @plan_fees + @pool_fees + @roaming + @overage }

pub fn overage_charge(statement: Statement) -> Usd {
  // A pool is charged exactly when its lines used more than it had.
  claim (result > 0)
    == (statement.load.demand > statement.opening.lots.sum() + statement.load.granted)
  claim result >= 0
  claim result.units == cents_for(statement.overage, statement.pool.overage_rate)

  price(statement.overage, statement.pool.overage_rate)
}

pub fn bill_for(statements: [Statement]) -> Bill {
  // Each item on a bill is the sum of that item on its statements.
  claim result.plan_fees.units == statements.sum(it => it.load.plan_fees.units)
  claim result.pool_fees.units == statements.sum(it => it.load.pool_fees.units)
  claim result.roaming.units == statements.sum(it => cents_for(it.load.roaming, roaming_rate))
  claim result.overage.units == statements.sum(it => cents_for(it.overage, it.pool.overage_rate))

  Bill {
    plan_fees: statements.sum(it => it.load.plan_fees),
    pool_fees: statements.sum(it => it.load.pool_fees),
    roaming: statements.sum(it => price(it.load.roaming, roaming_rate)),
    overage: statements.sum(overage_charge),
  }
}

pub fn year_bill(year: Year) -> Bill {
  // Every month of every pool is on the bill, once.
  claim result.plan_fees.units == year_sum((pool, month) => year.account(pool).plan_fees(month))
  claim result.pool_fees.units == year_sum((pool, month) => year.account(pool).pool_fees(month))
  claim result.roaming.units == year_sum((pool, month) => year.account(pool).roaming_charge(month))
  claim result.overage.units == year_sum((pool, month) => year.account(pool).overage_charge(month))
  claim result.total().units == year_cost(year.lines.value, year.moves)

  proof items_add_up(year)
  proof total_adds_up(year)
  bill_for(year.statements)
}

pub fn month_bill(year: Year, month: Month) -> Bill {
  bill_for(year.statements.filter(it => it.month == month))
}

// How much one more move would take off this year's bill. It's negative if the bill would rise.
pub fn saving_from(move: Move, year: Year) -> Usd {
  year_bill(year).total() - year_bill(year.regrouped(year.moves + [move])).total()
}

// One pool's overage charge for one month, under each of the two groupings.
pub data Charge { pool: Pool, month: Month, billed: Usd, proposed: Usd }

pub table Outcome | label: Str {
  avoided         | "Avoided"
  reduced         | "Reduced"
  unchanged       | "Unchanged"
  increased       | "Increased"
  added           | "New"
}

pub fn Charge.outcome(self) -> Outcome {
  // A customer is told that a charge is avoided only if there was one, and none of it is left.
  claim (result == :avoided) == (@billed != 0 and @proposed == 0)

  if @proposed == @billed { return :unchanged }
  if @proposed == 0 { return :avoided }
  if @billed == 0 { return :added }
  if @proposed < @billed { :reduced } else { :increased }
}

// Every charge that's on either bill, in order of month.
pub fn compare_charges(billed: Year, proposed: Year) -> List<Charge> {
  var charges = List<Charge>()
  for month in 0..month_count {
    for pool in Pool.all {
      charge = Charge {
        pool,
        month,
        billed: overage_charge(billed.statement(pool, month)),
        proposed: overage_charge(proposed.statement(pool, month)),
      }

      if charge.billed > 0 or charge.proposed > 0 { charges.push(charge) }
    }
  }

  charges
}
