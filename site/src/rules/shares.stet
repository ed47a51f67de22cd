// Overage and expiry happen to a pool. To filter by department or band, they're shared out here
// among its lines, in whole megabytes and cents.
import ./bands { Band, band_of }
import ./bills { overage_charge }
import ./calendar { Month }
import ./grouping { Move, pool_of }
import ./lines { Department, Line }
import ./replay { Statement, Year }
import ./tariff { Pool, Usd }

// `used` is all the data that was used, whether from the allowance, as overage or as roaming.
pub data Amounts {
  granted: Int = 0,
  used: Int = 0,
  overage: Int = 0,
  charge: Usd = 0,
  expired: Int = 0,
}

pub fn Amounts.add(edit self, other: Amounts) {
  @granted += other.granted
  @used += other.used
  @overage += other.overage
  @charge += other.charge
  @expired += other.expired
}

// A line's part in one month of one pool.
pub data Share {
  line_id: Int,
  department: Department,
  band: Band,
  pool: Pool,
  month: Month,
  amounts: Amounts,
}

// Divides an amount in proportion to the weights, and carries each remainder on to the next part.
fn apportion(amount: Int, weights: [Int]) -> List<Int> {
  require amount >= 0 and every weight in weights { weight >= 0 }
  require amount == 0 or weights.sum() > 0
  claim result.size == weights.size and result.sum() == amount
  claim every i in 0..weights.size { result[i] >= 0 and (weights[i] > 0 or result[i] == 0) }

  whole = max(1, weights.sum())
  var parts = List<Int>(), remainder = 0
  for at, weight in weights {
    invariant 0 <= remainder < whole
    invariant parts.sum() * whole + remainder == amount * weights[..at].sum()

    due = amount * weight + remainder
    parts.push(due / whole)
    remainder = due % whole
  }

  parts
}

fn share(line: Line, statement: Statement, amounts: Amounts) -> Share {
  Share {
    line_id: line.id,
    department: line.department,
    band: band_of(line),
    pool: statement.pool,
    month: statement.month,
    amounts,
  }
}

// Overage falls on the lines that drew more than they put in, in proportion to how much more.
fn usage_shares(lines: [Line], moves: [Move], statement: Statement) -> List<Share> {
  (pool, month) = (statement.pool, statement.month)
  members = lines.filter(line => pool_of(line, month, moves) == pool)
  excess =
    members.map(line => max(0, line.usage[month].total.drawn_from(pool) - line.granted(month)))
  overage = apportion(statement.overage, excess)
  cents = apportion(overage_charge(statement).units, overage)
  List.filled_by(members.size, i => {
    line = members[i]
    amounts = Amounts {
      granted: line.granted(month),
      used: line.used(month),
      overage: overage[i],
      charge: Usd.units(cents[i]),
    }

    share(line, statement, amounts)
  })
}

// Expired data belongs to the lines that put it in, even if they've since moved or left.
fn expiry_shares(lines: [Line], moves: [Move], statement: Statement) -> List<Share> {
  if statement.expired == 0 { return [] }
  granted_in: Month = statement.month - statement.pool.rollover
  givers = lines.filter(line => pool_of(line, granted_in, moves) == statement.pool)
  expired = apportion(statement.expired, givers.map(line => line.granted(granted_in)))
  List.filled_by(givers.size, i => share(givers[i], statement, Amounts { expired: expired[i] }))
}

pub fn share_out(year: Year) -> List<Share> {
  lines = year.lines.value
  year.statements.flat_map(statement => {
    usage_shares(lines, year.moves, statement) + expiry_shares(lines, year.moves, statement)
  })
}
