// Overage and expiry happen to a pool. To filter by department or band, they're shared out here
// among its lines, in whole megabytes and cents.
import ./accounts { Account, drawn_by, granted_by }
import ./bands { Band, band_by_pace, band_of }
import ./bills { overage_charge }
import ./calendar { Month, month_count }
import ./grouping { Move, pool_of, pool_under }
import ./lines { Department, Line }
import ./loads { line_month }
import ./replay { Statement, Year, only_the_oldest_grant_expires }
import ./tariff { Pool, Usd, cents_for }

part proofs/shares

// `used` is all the data that was used, whether from the allowance, as overage or as roaming.
pub data Amounts {
  granted: Int = 0,
  used: Int = 0,
  overage: Int = 0,
  charge: Usd = 0,
  expired: Int = 0,
}

pub fn Amounts.add(edit self, other: Amounts) {
  @granted += other.granted
  @used += other.used
  @overage += other.overage
  @charge += other.charge
  @expired += other.expired
}

// A line's part in one month of one pool.
pub data Share {
  line_id: Int,
  department: Department,
  band: Band,
  pool: Pool,
  month: Month,
  amounts: Amounts,
}

pub spec fn Amounts.is_total_of(self, shares: [Share]) -> Bool {
  @granted == shares.sum(it => it.amounts.granted)
    and @used == shares.sum(it => it.amounts.used)
    and @overage == shares.sum(it => it.amounts.overage)
    and @charge.units == shares.sum(it => it.amounts.charge.units)
    and @expired == shares.sum(it => it.amounts.expired)
}

pub spec fn shares_in(shares: [Share], statement: Statement) -> [Share] {
  shares.filter(it => it.pool == statement.pool and it.month == statement.month)
}

// The shares of one month of one pool add up to its statement, in every figure.
pub spec fn add_up_to(shares: [Share], statement: Statement) -> Bool {
  shares.sum(it => it.amounts.granted) == statement.load.granted
    and shares.sum(it => it.amounts.used) == statement.load.demand + statement.load.roaming
    and shares.sum(it => it.amounts.overage) == statement.overage
    and shares.sum(it => it.amounts.charge.units)
      == cents_for(statement.overage, statement.pool.overage_rate)
    and shares.sum(it => it.amounts.expired) == statement.expired
}

// The part is less than one away from `amount * weight / whole`.
spec fn is_in_proportion(part: Int, amount: Int, weight: Int, whole: Int) -> Bool {
  opaque

  if whole == 0 { part == 0 } else { -whole < part * whole - amount * weight < whole }
}

// Divides an amount in proportion to the weights, and carries each remainder on to the next part.
fn apportion(amount: Int, weights: [Int]) -> List<Int> {
  require amount >= 0 and every weight in weights { weight >= 0 }
  require amount == 0 or weights.sum() > 0

  // There's always a line for overage or expired data to fall on.
  proved require amount == 0 or weights.sum() > 0
  claim result.size == weights.size and result.sum() == amount
  claim every i in 0..weights.size { result[i] >= 0 and (weights[i] > 0 or result[i] == 0) }

  claim every i in 0..weights.size {
    is_in_proportion(result[i], amount, weights[i], weights.sum())
  }

  claim if amount <= weights.sum() {
    every i in 0..weights.size { result[i] <= weights[i] }
  }

  whole = max(1, weights.sum())
  var parts = List<Int>(), remainder = 0
  for at, weight in weights {
    invariant 0 <= remainder < whole
    invariant parts.size == at
    invariant parts.sum() * whole + remainder == amount * weights[..at].sum()

    due = amount * weight + remainder
    parts.push(due / whole)
    remainder = due % whole
  }

  parts
}

fn share(line: Line, statement: Statement, amounts: Amounts) -> Share {
  Share {
    line_id: line.id,
    department: line.department,
    band: band_of(line),
    pool: statement.pool,
    month: statement.month,
    amounts,
  }
}

spec fn Share.belongs_to(self, line: Line, statement: Statement) -> Bool {
  (@line_id, @department) == (line.id, line.department)
    and @band == band_by_pace(line)
    and (@pool, @month) == (statement.pool, statement.month)
}

spec fn excess_of(line: Line, account: Account, month: Month) -> Int {
  max(0, drawn_by(line, account.pool, month) - granted_by(line, month, account.moves))
}

// A line's overage is in proportion to what it drew beyond its own allowance, and is never more
// than that. Its charge is in proportion to its overage.
spec fn Share.is_use_by(self, line: Line, account: Account, statement: Statement) -> Bool {
  (pool, month) = (statement.pool, statement.month)
  excess = excess_of(line, account, month)
  all_excess = account.members(month).sum(it => excess_of(it, account, month))
  cents = cents_for(statement.overage, pool.overage_rate)
  @belongs_to(line, statement)
    and @amounts.granted == granted_by(line, month, account.moves)
    and @amounts.used == line.home(month) + line.roaming(month)
    and 0 <= @amounts.overage <= excess
    and is_in_proportion(@amounts.overage, statement.overage, excess, all_excess)
    and is_in_proportion(@amounts.charge.units, cents, @amounts.overage, statement.overage)
    and @amounts.charge >= 0
    and (@amounts.overage > 0 or @amounts.charge == 0)
    and @amounts.expired == 0
}

// A line's loss is in proportion to what it put into the grant that's expiring, and is never more.
spec fn Share.is_expiry_of(self, line: Line, account: Account, statement: Statement) -> Bool {
  granted_in = @month - @pool.rollover
  @belongs_to(line, statement)
    and granted_in >= 0
    and pool_under(line, granted_in, account.moves) == @pool
    and 0 <= @amounts.expired <= granted_by(line, granted_in, account.moves)
    and is_in_proportion(
      @amounts.expired,
      statement.expired,
      granted_by(line, granted_in, account.moves),
      account.granted(granted_in),
    )
    and @amounts == Amounts { expired: @amounts.expired }
}

fn lines_in(lines: [Line], moves: [Move], pool: Pool, month: Month) -> List<Line> {
  claim identical(result, Account { lines, moves, pool }.members(month))

  lines.filter(line => pool_of(line, month, moves) == pool)
}

// Overage falls on the lines that drew more than they put in, in proportion to how much more.
fn usage_shares(lines: [Line], moves: [Move], statement: Statement) -> List<Share> {
  spec account = Account { lines, moves, pool: statement.pool }
  proved require statement.agrees_with(account)
  claim result.size == account.members(statement.month).size
  claim every i, line in account.members(statement.month) {
    result[i].is_use_by(line, account, statement)
  }

  claim result.sum(it => it.amounts.granted) == statement.load.granted
  claim result.sum(it => it.amounts.used) == statement.load.demand + statement.load.roaming
  claim result.sum(it => it.amounts.overage) == statement.overage
  claim result.sum(it => it.amounts.charge.units)
    == cents_for(statement.overage, statement.pool.overage_rate)
  claim result.sum(it => it.amounts.expired) == 0

  (pool, month) = (statement.pool, statement.month)
  members = lines_in(lines, moves, pool, month)
  months = members.map(line => line_month(line, pool, month, moves))
  excess = months.map(it => max(0, it.drawn - it.granted))
  prove excess == members.map(it => excess_of(it, account, month))
  prove excess.sum() == account.members(month).sum(it => excess_of(it, account, month))
  proof excess_covers_the_overage(statement, account, excess)
  overage = apportion(statement.overage, excess)
  cents = apportion(overage_charge(statement).units, overage)
  shares = List.filled_by(members.size, i => {
    line = members[i]
    amounts = Amounts {
      granted: months[i].granted,
      used: line.used(month),
      overage: overage[i],
      charge: Usd.units(cents[i]),
    }

    share(line, statement, amounts)
  })

  prove shares.map(it => it.amounts.granted) == members.map(line => granted_by(line, month, moves))
  prove shares.map(it => it.amounts.used)
    == members.map(line => line.home(month) + line.roaming(month))
  prove shares.sum(it => it.amounts.used)
    == members.sum(line => line.home(month) + line.roaming(month))
  proof all_use_is_on_the_statement(statement, account)
  prove shares.map(it => it.amounts.overage) == overage
  prove shares.map(it => it.amounts.charge.units) == cents
  shares
}

// Expired data belongs to the lines that put it in, even if they've since moved or left.
fn expiry_shares(lines: [Line], moves: [Move], statement: Statement) -> List<Share> {
  spec account = Account { lines, moves, pool: statement.pool }
  proved require statement.agrees_with(account)
  claim every it in result {
    any line in lines { it.is_expiry_of(line, account, statement) }
  }

  claim result.sum(it => it.amounts.expired) == statement.expired
  claim result.sum(it => it.amounts.granted) == 0 and result.sum(it => it.amounts.used) == 0
  claim result.sum(it => it.amounts.overage) == 0 and result.sum(it => it.amounts.charge.units) == 0

  if statement.expired == 0 { return [] }
  proof only_the_oldest_grant_expires(statement, account)
  granted_in: Month = statement.month - statement.pool.rollover
  givers = lines_in(lines, moves, statement.pool, granted_in)
  grants = givers.map(line => Int(line_month(line, statement.pool, granted_in, moves).granted))
  prove grants.sum() == account.granted(granted_in)
  expired = apportion(statement.expired, grants)
  shares =
    List.filled_by(givers.size, i => share(givers[i], statement, Amounts { expired: expired[i] }))
  prove every i, it in shares { it.is_expiry_of(givers[i], account, statement) }
  prove shares.map(it => it.amounts.expired) == expired
  shares
}

spec fn Share.is_fair(self, year: Year, statement: Statement) -> Bool {
  opaque

  account = year.account(statement.pool)
  any line in year.lines.value {
    @is_use_by(line, account, statement) or @is_expiry_of(line, account, statement)
  }
}

fn shares_of(year: Year, statement: Statement) -> List<Share> {
  proved require statement.agrees_with(year.account(statement.pool))
  claim every it in result { it.pool == statement.pool and it.month == statement.month }
  claim every it in result { it.is_fair(year, statement) }
  claim add_up_to(result, statement)

  lines = year.lines.value
  usage_shares(lines, year.moves, statement) + expiry_shares(lines, year.moves, statement)
}

pub fn share_out(year: Year) -> List<Share> {
  claim every it in result { it.is_fair(year, year.statement(it.pool, it.month)) }
  claim every statement in year.statements { add_up_to(shares_in(result, statement), statement) }

  var shares = List<Share>()
  for done, statement in year.statements {
    // Each statement's shares carry its own pool and month, so a later one's can't upset its sums.
    invariant are_shared_up_to(shares, year, done)

    more = shares_of(year, statement)
    proof one_more_is_shared(shares, more, year, done)
    shares.append(more)
  }

  shares
}
