// Follows a statement through its month, to find the day on which the pool ran dry.
import ./accounts { Account, members }
import ./calendar { Month, days_in }
import ./grouping { Move, pool_of }
import ./lines { Line }
import ./replay { Statement }
import ./tariff { Megabytes, Pool }

part proofs/daily

spec fn drawn_on(line: Line, pool: Pool, month: Month, day: Int) -> Int {
  use = line.usage[month].days.get(day) else return 0
  use.home + if pool.covers_roaming { use.roaming } else { 0 }
}

// What an account's lines drew from it on the first few days of a month.
pub spec fn drawn_after(account: Account, month: Month, days: Int) -> Int {
  decreases max(0, days)

  if days <= 0 { return 0 }
  drawn_after(account, month, days - 1)
    + account.members(month).sum(line => drawn_on(line, account.pool, month, days - 1))
}

// How much these lines had drawn from the statement's pool by the end of each day.
pub fn running_demand(lines: [Line], moves: [Move], statement: Statement) -> List<Megabytes> {
  spec account = Account { lines, moves, pool: statement.pool }
  claim result.size == days_in(statement.month)
  claim every day, drawn in result { drawn == drawn_after(account, statement.month, day + 1) }

  // The days end at the month's demand, and never pass it.
  claim result[result.size - 1] == account.demand(statement.month)
  claim every drawn in result { drawn <= account.demand(statement.month) }

  var totals = daily_demand(lines, moves, statement.pool, statement.month)
  for day in 1..totals.size { totals[day] += totals[day - 1] }

  proof days_add_up(account, statement.month)
  totals
}

fn daily_demand(lines: [Line], moves: [Move], pool: Pool, month: Month) -> List<Megabytes> {
  claim result.size == days_in(month)
  claim every day, drawn in result {
    drawn == members(lines, moves, pool, month).sum(it => drawn_on(it, pool, month, day))
  }

  var totals: List<Megabytes> = List.filled(days_in(month), 0)
  for line in lines {
    invariant totals.size == days_in(month)

    if pool_of(line, month, moves) == pool { add_days(edit totals, line, pool, month) }
  }

  totals
}

fn add_days(edit totals: List<Megabytes>, line: Line, pool: Pool, month: Month) {
  proved require totals.size == line.usage[month].days.size
  claim totals.size == old totals.size
  claim every day, drawn in totals {
    drawn == (old totals)[day] + drawn_on(line, pool, month, day)
  }

  for day, use in line.usage[month].days { totals[day] += use.drawn_from(pool) }
}

// A pool runs dry on the first day that its lines need more than it has.
pub fn dry_day(supply: Megabytes, running: [Megabytes]) -> Int? {
  claim (result is none) == every drawn in running { drawn <= supply }
  claim if result is some(day) {
    running[day] > supply and every earlier in 0..day { running[earlier] <= supply }
  }

  running.find_where(drawn => drawn > supply)
}

// Where a pool stands part way through a month. `fresh` is what's left of that month's own grant.
pub data Level { rolled_over: Megabytes, fresh: Megabytes, overage: Megabytes }

pub fn level_after(statement: Statement, drawn: Megabytes) -> Level {
  claim statement.supply() - drawn == result.rolled_over + result.fresh - result.overage
  claim result.rolled_over == 0 or result.fresh == statement.load.granted
  claim result.rolled_over <= statement.opening.lots.sum()
    and result.fresh <= statement.load.granted
  claim result.overage == 0 or result.rolled_over + result.fresh == 0

  brought = statement.opening.available()
  beyond_rollover = max(0, drawn - brought)
  Level {
    rolled_over: max(0, brought - drawn),
    fresh: max(0, statement.load.granted - beyond_rollover),
    overage: max(0, beyond_rollover - statement.load.granted),
  }
}
