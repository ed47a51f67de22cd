// Replays a year of one grouping, a month at a time.
import ./accounts { Account }
import ./allowance { Balance }
import ./calendar { Month, month_count }
import ./grouping { Move, pool_under }
import ./lines { Line }
import ./loads { Load, load_of }
import ./tariff { Megabytes, Pool }

part proofs/replay

// One month of one pool. `opening` is its balance before the month's grant, and `closing` is its
// balance once old data has expired.
pub type Statement {
  pub readonly pool: Pool,
  pub readonly month: Month,
  pub readonly load: Load,
  pub readonly opening: Balance,
  pub readonly used: Megabytes,
  pub readonly overage: Megabytes,
  pub readonly expired: Megabytes,
  pub readonly closing: Balance,
}
  claim @opening.lots.sum() + @load.granted == @used + @expired + @closing.lots.sum()
  claim @load.demand == @used + @overage
  claim @closing.granted == @opening.granted + @load.granted
  claim @closing.used == @opening.used + @used and @closing.expired == @opening.expired + @expired
  // Nobody pays overage in a month in which the same pool has data left, or lets any expire.
  claim @overage == 0 or (@expired == 0 and @closing.lots.sum() == 0)
  // Data expires only if everything that's kept is untouched, so newer data was never spent first.
  claim @closing.lots.size == @opening.lots.size + 1
  claim @expired == 0
    or every i in max(0, @closing.lots.size - @pool.rollover)..@closing.lots.size {
      @closing.lots[i] == (@opening.lots + [@load.granted])[i]
    }
  // No lot grows, and one is touched only if nothing older is left.
  claim every newer in 0..@closing.lots.size {
    had = (@opening.lots + [@load.granted])[newer]
    @closing.lots[newer] <= had
      and every older in 0..newer { @closing.lots[newer] == had or @closing.lots[older] == 0 }
  }
  // No data outlives the pool's rollover.
  claim every i in 0..@closing.lots.size - @pool.rollover { @closing.lots[i] == 0 }

// All that the pool had to spend that month.
pub fn Statement.supply(self) -> Megabytes { @opening.available() + @load.granted }

// Whether these are the figures that the account should have in the statement's month. With the
// type's own claims, that leaves just one answer for what was used and what expired.
pub spec fn Statement.agrees_with(self, account: Account) -> Bool {
  @pool == account.pool
    and @load.agrees_with(account, @month)
    and @opening.lots.sum() == account.kept_after(@month)
    and @overage == account.overage(@month)
    and @closing.lots.sum() == account.kept_after(@month + 1)
    and @closing.is_left_from(account.grants(@month + 1))
}

// Nothing expires early: what's lost is at most the one grant whose rollover has just run out.
pub proof fn only_the_oldest_grant_expires(it: Statement, account: Account) {
  require it.agrees_with(account) and it.expired > 0
  claim it.month >= it.pool.rollover and it.expired <= account.granted(it.month - it.pool.rollover)

  grants = account.grants(it.month + 1)
  oldest = max(0, it.month - it.pool.rollover)
  prove grants[oldest..] == account.grants(it.month)[oldest..] + [account.granted(it.month)]
  prove it.opening.lots.sum() + it.load.granted <= grants[oldest..].sum()
}

fn settle(pool: Pool, month: Month, opening: Balance, load: Load) -> Statement {
  claim result.pool == pool and result.month == month
  claim result.load == load and identical(result.opening, opening)

  var closing = opening
  closing.grant(load.granted)
  overage = closing.spend(load.demand)
  expired = closing.expire(pool.rollover)
  Statement { pool, month, load, opening, used: load.demand - overage, overage, expired, closing }
}

// Each month starts from what the one before it left, which is how a move reaches every later one.
pub fn replay_pool(lines: [Line], moves: [Move], pool: Pool) -> List<Statement> {
  spec account = Account { lines, moves, pool }
  claim result.size == month_count
  claim every month, it in result { it.month == month and it.agrees_with(account) }
  claim every month in 0..month_count {
    opening = if month == 0 { Balance() } else { result[month - 1].closing }
    load_of(lines, moves, pool, month) returns _
      and result[month].load == load_of(lines, moves, pool, month)
      and settle(pool, month, opening, result[month].load) returns _
      and identical(result[month], settle(pool, month, opening, result[month].load))
  }

  var statements = List<Statement>()
  for month in 0..month_count {
    opening = statements.last()?.closing else Balance()
    statement = settle(pool, month, opening, load_of(lines, moves, pool, month))
    proof a_month_that_starts_right_ends_right(statement, account)
    statements.push(statement)
  }

  statements
}

// Every pool's statements under one grouping. It holds its `lines`, so that a view needn't pass
// them beside it, and can't pass just those that a filter shows.
pub type Year {
  pub readonly lines: Frozen<List<Line>>,
  pub readonly moves: List<Move>,
  pub readonly statements: List<Statement>,
}
  // There's one statement for each month of each pool, and it has that month's true figures.
  claim @statements.size == Pool.all.size * month_count
  claim every at, it in @statements { at == Int(it.pool) * month_count + it.month }
  claim every it in @statements {
    it.agrees_with(Account { lines: @lines.value, moves: @moves, pool: it.pool })
  }
  // A pool starts the year with nothing, and each later month with what the one before it left.
  claim every at, it in @statements {
    identical(it.opening, if it.month == 0 { Balance() } else { @statements[at - 1].closing })
  }

pub fn Year.new(take lines: List<Line>, moves: [Move]) -> Year {
  claim identical(result.lines.value, lines) and identical(result.moves, moves)

  replay_year(Frozen.of(lines), moves)
}

// The same lines' year under other moves.
pub fn Year.regrouped(self, moves: [Move]) -> Year {
  claim identical(result.lines, @lines) and identical(result.moves, moves)

  replay_year(@lines, moves)
}

fn replay_year(shared_lines: Frozen<List<Line>>, moves: [Move]) -> Year {
  claim identical(result.lines, shared_lines) and identical(result.moves, moves)

  lines = shared_lines.value
  var statements = List<Statement>()
  for done, pool in Pool.all {
    invariant statements.size == done * month_count

    statements.append(replay_pool(lines, moves, pool))
  }

  Year { lines: shared_lines, moves, statements }
}

pub spec fn Year.account(self, pool: Pool) -> Account {
  Account { lines: @lines.value, moves: @moves, pool }
}

pub fn Year.statement(self, pool: Pool, month: Month) -> read Statement {
  claim result.pool == pool and result.month == month
  claim result.agrees_with(@account(pool))
  claim never panics

  @statements[Int(pool) * month_count + month]
}

// A statement depends only on its pool's loads so far, right down to what's left of each grant.
pub proof fn same_loads_give_the_same_statement(one: Year, other: Year, pool: Pool, month: Month) {
  require every so_far in 0..=month { one.account(pool).has_load_of(other.account(pool), so_far) }
  claim identical(one.statement(pool, month), other.statement(pool, month))
  decreases month

  if month > 0 {
    same_loads_give_the_same_statement(one, other, pool, month - 1)
  }

  (this, that) = (one.statement(pool, month), other.statement(pool, month))
  grants = one.account(pool).grants(month + 1)
  prove grants == other.account(pool).grants(month + 1)
  prove identical(this.opening, that.opening)
  the_total_decides_the_lots(this.closing, that.closing, grants)
}

// So however the moves are changed, every month stands until the first in which the pool has other
// lines, or one of them has another plan.
pub proof fn a_month_stands_until_its_pool_changes(
  before: Year,
  after: Year,
  pool: Pool,
  month: Month,
) {
  require every so_far in 0..=month {
    before.account(pool).has_members_of(after.account(pool), so_far)
  }

  claim identical(after.statement(pool, month), before.statement(pool, month))

  prove every so_far in 0..=month {
    before.account(pool).has_load_of(after.account(pool), so_far)
  } by {
    same_members_bring_the_same(before.account(pool), after.account(pool), so_far)
  }

  same_loads_give_the_same_statement(before, after, pool, month)
}

// A move that's added to the proposal leaves each earlier month's whole statement as it was.
pub proof fn an_added_move_spares_earlier_months(
  before: Year,
  after: Year,
  move: Move,
  pool: Pool,
  month: Month,
) {
  spec lines = before.lines.value

  require month < move.from and identical(after.lines, before.lines)
  require identical(after.moves, before.moves + [move])

  claim identical(after.statement(pool, month), before.statement(pool, month))

  prove every so_far in 0..=month {
    before.account(pool).has_members_of(after.account(pool), so_far)
  } by {
    filter_same(
      lines,
      it => pool_under(it, so_far, before.moves) == pool,
      it => pool_under(it, so_far, after.moves) == pool,
    )
  }

  a_month_stands_until_its_pool_changes(before, after, pool, month)
}
