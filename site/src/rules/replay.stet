// Replays a year of one grouping, a month at a time.
import ./allowance { Balance }
import ./calendar { Month, month_count }
import ./grouping { Move, pool_of }
import ./lines { Line }
import ./loads { Load, earlier_members_stand, load_of }
import ./tariff { Megabytes, Pool }

// One month of one pool. `opening` is its balance before the month's grant, and `closing` is its
// balance once old data has expired.
pub type Statement {
  pub readonly pool: Pool,
  pub readonly month: Month,
  pub readonly load: Load,
  pub readonly opening: Balance,
  pub readonly used: Megabytes,
  pub readonly overage: Megabytes,
  pub readonly expired: Megabytes,
  pub readonly closing: Balance,
}
  claim @opening.lots.sum() + @load.granted == @used + @expired + @closing.lots.sum()
  claim @load.demand == @used + @overage
  claim @closing.granted == @opening.granted + @load.granted
  claim @closing.used == @opening.used + @used and @closing.expired == @opening.expired + @expired
  // Nobody pays overage in a month in which the same pool has data left, or lets any expire.
  claim @overage == 0 or (@expired == 0 and @closing.lots.sum() == 0)
  // Data expires only if everything that's kept is untouched, so newer data was never spent first.
  claim @closing.lots.size == @opening.lots.size + 1
  claim @expired == 0
    or every i in max(0, @closing.lots.size - @pool.rollover)..@closing.lots.size {
      @closing.lots[i] == (@opening.lots + [@load.granted])[i]
    }
  // No data outlives the pool's rollover.
  claim every i in 0..@closing.lots.size - @pool.rollover { @closing.lots[i] == 0 }

// All that the pool had to spend that month.
pub fn Statement.supply(self) -> Megabytes { @opening.available() + @load.granted }

fn settle(pool: Pool, month: Month, opening: Balance, load: Load) -> Statement {
  var closing = opening
  closing.grant(load.granted)
  overage = closing.spend(load.demand)
  expired = closing.expire(pool.rollover)
  Statement { pool, month, load, opening, used: load.demand - overage, overage, expired, closing }
}

// Each month starts from what the one before it left, which is how a move reaches every later one.
pub fn replay_pool(lines: [Line], moves: [Move], pool: Pool) -> List<Statement> {
  claim result.size == month_count
  claim every month in 0..month_count {
    opening = if month == 0 { Balance() } else { result[month - 1].closing }
    load_of(lines, moves, pool, month) returns _
      and result[month].load == load_of(lines, moves, pool, month)
      and settle(pool, month, opening, result[month].load) returns _
      and identical(result[month], settle(pool, month, opening, result[month].load))
  }

  var statements = List<Statement>()
  for month in 0..month_count {
    opening = statements.last()?.closing else Balance()
    statements.push(settle(pool, month, opening, load_of(lines, moves, pool, month)))
  }

  statements
}

// The latest move leaves every month before its own just as it was.
pub proof fn earlier_months_stand(
  lines: [Line],
  moves: [Move],
  pool: Pool,
  month: Month,
  before: [Statement],
  after: [Statement],
) {
  require moves.size > 0 and month < moves[moves.size - 1].from
  require identical(before, replay_pool(lines, moves[..moves.size - 1], pool))
  require identical(after, replay_pool(lines, moves, pool))
  claim identical(after[month], before[month])

  earlier_members_stand(lines, moves, pool, month)
  if month > 0 {
    earlier_months_stand(lines, moves, pool, month - 1, before, after)
  }
}

// Every pool's statements under one grouping.
pub type Year { pub readonly moves: List<Move>, pub readonly statements: List<Statement> }

pub fn Year.new(lines: [Line], moves: [Move]) -> Year {
  Year { moves, statements: Pool.all.flat_map(pool => replay_pool(lines, moves, pool)) }
}

pub fn Year.statement(self, pool: Pool, month: Month) -> read Statement {
  @statements[Int(pool) * month_count + month]
}
