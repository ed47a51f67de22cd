// Follows a statement through its month, to find the day on which the pool ran dry.
import ./calendar { days_in }
import ./grouping { Move, pool_of }
import ./lines { Line }
import ./replay { Statement }
import ./tariff { Megabytes }

// How much these lines had drawn from the statement's pool by the end of each day.
pub fn running_demand(lines: [Line], moves: [Move], statement: Statement) -> List<Megabytes> {
  (pool, month) = (statement.pool, statement.month)
  var totals: List<Megabytes> = List.filled(days_in(month), 0)
  for line in lines {
    if pool_of(line, month, moves) != pool { continue }
    for day, use in line.usage[month].days { totals[day] += use.drawn_from(pool) }
  }

  for day in 1..totals.size { totals[day] += totals[day - 1] }
  totals
}

// A pool runs dry on the first day that its lines need more than it has.
pub fn dry_day(supply: Megabytes, running: [Megabytes]) -> Int? {
  claim (result is none) == every drawn in running { drawn <= supply }
  claim if result is some(day) {
    running[day] > supply and every earlier in 0..day { running[earlier] <= supply }
  }

  running.find_where(drawn => drawn > supply)
}

// Where a pool stands part way through a month. `fresh` is what's left of that month's own grant.
pub data Level { rolled_over: Megabytes, fresh: Megabytes, overage: Megabytes }

pub fn level_after(statement: Statement, drawn: Megabytes) -> Level {
  claim statement.supply() - drawn == result.rolled_over + result.fresh - result.overage
  claim result.rolled_over == 0 or result.fresh == statement.load.granted
  claim result.overage == 0 or result.rolled_over + result.fresh == 0

  brought = statement.opening.available()
  beyond_rollover = max(0, drawn - brought)
  Level {
    rolled_over: max(0, brought - drawn),
    fresh: max(0, statement.load.granted - beyond_rollover),
    overage: max(0, beyond_rollover - statement.load.granted),
  }
}
