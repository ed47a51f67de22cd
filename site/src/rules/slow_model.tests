// A second, plainer account of the rules. It goes a day and a line at a time, dates each grant, and
// shares no arithmetic with the replay.
import ../customers/kestrel
import ../customers/worked_example
import ./calendar { days_in }
import ./grouping { Move }
import ./lines { Line }
import ./replay { Year }
import ./tariff { Pool }

data Grant { last_month: Int, left: Int }
data Result { overage: Int = 0, expired: Int = 0, available: Int = 0 }

fn is_member(line: Line, moves: [Move], pool: Pool, month: Int) -> Bool {
  var current = line.pool
  for move in moves {
    if move.line_ids.has(line.id) and month >= move.from { current = move.pool }
  }

  current == pool
}

fn slow_replay(lines: [Line], moves: [Move], pool: Pool) -> List<Result> {
  var grants = List<Grant>(), results = List<Result>(), first_day = 0
  for month in 0..12 {
    members = lines.filter(line => is_member(line, moves, pool, month))
    days = List.filled_by(days_in(month), day => first_day + day)
    for line in members {
      served = days.count(day => line.service.first <= day <= line.service.last)
      grants.push(Grant {
        last_month: month + pool.rollover,
        left: line.plan.allowance * served / days.size,
      })
    }

    var outcome = Result {}
    for day in 0..days.size {
      for line in members {
        use = line.usage[month].days[day]
        outcome.overage += draw(
          edit grants,
          use.home + if pool == :global { use.roaming } else { 0 },
        )
      }
    }

    outcome.expired = grants.filter(it => it.last_month == month).sum(it => it.left)
    grants.retain(it => it.last_month > month)
    outcome.available = grants.sum(it => it.left)
    results.push(outcome)
    first_day += days.size
  }

  results
}

fn draw(edit grants: List<Grant>, wanted: Int) -> Int {
  var missing = wanted
  while not grants.is_empty() and grants[0].left <= missing { missing -= grants.remove(0).left }

  if grants.is_empty() { return missing }
  grants[0].left -= missing
  0
}

fn expect_agreement(lines: [Line], moves: [Move]) {
  year = Year(lines, moves)
  for pool in Pool.all {
    expected = slow_replay(lines, moves, pool)
    for month in 0..12 {
      it = year.statement(pool, month)
      expect Result { overage: it.overage, expired: it.expired, available: it.closing.available() }
        == expected[month]
    }
  }
}

test "the replay agrees with the slow model, after any moves" (drawn: List<Move>) {
  moves = drawn.map(move => Move { ..move, line_ids: move.line_ids.map(id => id.floor_mod(7)) })
  expect_agreement(worked_example.lines(), moves)
}

test "it agrees for the large customer too" {
  lines = kestrel.lines()
  expect_agreement(lines, [])
  expect_agreement(lines, [
    Move { line_ids: List.filled_by(40, i => i * 3), pool: :field, from: 3 },
    Move { line_ids: List.filled_by(25, i => i * 5), pool: :global, from: 8 },
    Move { line_ids: List.filled_by(17, i => i * 7), pool: :devices, from: 1 },
  ])
}
