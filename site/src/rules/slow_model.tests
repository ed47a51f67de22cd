// A second, plainer account of the rules. It goes a day and a line at a time, dates each grant, and
// shares no arithmetic with the replay.
import ../customers/kestrel
import ../customers/worked_example { ExampleMoves }
import ../lanes { stretches }
import ./bills { bill_for, compare_charges }
import ./calendar { days_in }
import ./grouping { Move }
import ./lines { Line }
import ./plan_advice { suggest_plans }
import ./replay { Year }
import ./samples { Sample }
import ./tariff { Plan, Pool }

data Grant { last_month: Int, left: Int }

data Result {
  overage: Int = 0,
  expired: Int = 0,
  available: Int = 0,
  dry_day: Int? = none,
  cents: Int = 0,
}

fn is_member(line: Line, moves: [Move], pool: Pool, month: Int) -> Bool {
  var current = line.pool
  for move in moves {
    :pool(joined) = move.to else continue
    if move.line_ids.has(line.id) and month >= move.from { current = joined }
  }

  current == pool
}

fn plan_in(line: Line, moves: [Move], month: Int) -> Plan {
  var current = line.plan
  for move in moves {
    :plan(taken) = move.to else continue
    if taken == :sensor and line.plan != :sensor { continue }
    if move.line_ids.has(line.id) and month >= move.from { current = taken }
  }

  current
}

fn slow_replay(lines: [Line], moves: [Move], pool: Pool) -> List<Result> {
  var grants = List<Grant>(), results = List<Result>(), first_day = 0
  for month in 0..12 {
    members = lines.filter(line => is_member(line, moves, pool, month))
    days = List.filled_by(days_in(month), day => first_day + day)
    var outcome = Result {}, abroad = 0
    for line in members {
      served = days.count(day => line.service.first <= day <= line.service.last)
      plan = plan_in(line, moves, month)
      for fee in [plan.fee, pool.fee] { outcome.cents += fee.units * served / days.size }
      grants.push(Grant {
        last_month: month + pool.rollover,
        left: plan.allowance * served / days.size,
      })
    }

    for day in 0..days.size {
      for line in members {
        use = line.usage[month].days[day]
        outcome.overage += draw(
          edit grants,
          use.home + if pool == :global { use.roaming } else { 0 },
        )
        if pool != :global { abroad += use.roaming }
      }

      if outcome.overage > 0 and outcome.dry_day is none { outcome.dry_day = day }
    }

    outcome.cents += nearest_cent(outcome.overage, pool.overage_rate.units)
      + nearest_cent(abroad, 2500)
    outcome.expired = grants.filter(it => it.last_month == month).sum(it => it.left)
    grants.retain(it => it.last_month > month)
    outcome.available = grants.sum(it => it.left)
    results.push(outcome)
    first_day += days.size
  }

  results
}

fn nearest_cent(megabytes: Int, cents_a_gigabyte: Int) -> Int {
  thousandths = megabytes * cents_a_gigabyte
  thousandths / 1000 + if thousandths % 1000 >= 500 { 1 } else { 0 }
}

fn draw(edit grants: List<Grant>, wanted: Int) -> Int {
  var missing = wanted
  while not grants.is_empty() and grants[0].left <= missing { missing -= grants.remove(0).left }

  if grants.is_empty() { return missing }
  grants[0].left -= missing
  0
}

fn expect_agreement(lines: [Line], moves: [Move]) {
  year = Year(lines, moves)
  for pool in Pool.all {
    expected = slow_replay(lines, moves, pool)
    for month, stretch in stretches(year, pool) {
      it = stretch.statement
      expect expected[month] == Result {
        overage: it.overage,
        expired: it.expired,
        available: it.closing.available(),
        dry_day: stretch.dry_day,
        cents: bill_for([it]).total().units,
      }
    }
  }
}

test "the figures, dry dates and bills agree with the slow model's, for any lines" (
  sample: Sample,
) {
  year = sample.year()
  expect_agreement(year.lines.value, year.moves)
}

test "the replay agrees with the slow model, after any moves" (drawn: ExampleMoves) {
  expect_agreement(worked_example.lines(), drawn.list())
}

test "it agrees for the large customer too" {
  lines = kestrel.lines()
  expect_agreement(lines, [])
  expect_agreement(lines, [
    Move { line_ids: List.filled_by(40, i => i * 3), to: :pool(:field), from: 3 },
    Move { line_ids: List.filled_by(25, i => i * 5), to: :pool(:global), from: 8 },
    Move { line_ids: List.filled_by(17, i => i * 7), to: :pool(:devices), from: 1 },
    Move { line_ids: List.filled_by(60, i => i * 2), to: :plan(:basic), from: 2 },
    Move { line_ids: List.filled_by(30, i => i * 4), to: :plan(:plus), from: 6 },
    Move { line_ids: List.filled_by(40, i => i * 3), to: :plan(:sensor), from: 9 },
  ])
}

// Each pool's overage charges in cents, by month.
fn slow_charges(lines: [Line], moves: [Move]) -> List<List<Int>> {
  Pool.all.map(pool => {
    slow_replay(lines, moves, pool).map(it => nearest_cent(it.overage, pool.overage_rate.units))
  })
}

fn slow_outcomes(lines: [Line], moves: [Move]) -> List<Text> {
  (before, after) = (slow_charges(lines, []), slow_charges(lines, moves))
  var outcomes = List<Text>()
  for month in 0..12 {
    pays_less = after.sum(it => it[month]) < before.sum(it => it[month])
    for at, pool in Pool.all {
      word = match (before[at][month], after[at][month]) {
        (0, 0) => continue
        (0, _) => "New"
        (was, now) if now > was => "Increased"
        (was, now) if now == was => "Unchanged"
        (_, 0) if pays_less => "Avoided"
        _ if pays_less => "Reduced"
        else => "Shifted"
      }

      outcomes.push("{month} {pool.name} {word}")
    }
  }

  outcomes
}

test "each charge's outcome agrees with the slow model's, after any moves" (drawn: ExampleMoves) {
  lines = worked_example.lines()
  moves = drawn.list()
  charges = compare_charges(Year(lines, []), Year(lines, moves))
  expect charges.map(it => "{it.month} {it.pool.name} {it.outcome().label}")
    == slow_outcomes(lines, moves)
}

// The year's cost in cents, and each month's overage charges in all pools.
fn slow_costs(lines: [Line], moves: [Move]) -> (Int, List<Int>) {
  var total = 0, overage = List.filled(12, 0)
  for pool in Pool.all {
    for month, it in slow_replay(lines, moves, pool) {
      total += it.cents
      overage[month] += nearest_cent(it.overage, pool.overage_rate.units)
    }
  }

  (total, overage)
}

// It makes a move for each line as it goes, and only gathers them by plan at the end.
fn slow_plans(lines: [Line], made: [Move]) -> List<Move> {
  var own = List<Move>()
  by_name = lines.sorted_by(line => line.name[..])
  for line in by_name.sorted_by(
    it => it.usage.sum(month => month.days.sum(d => d.home + d.roaming))
  ) {
    (cost, overage) = slow_costs(lines, made + own)
    var qualified = List<(Int, Int, Move)>()
    for plan in Plan.all {
      if plan == :sensor and line.plan != :sensor { continue }
      move = Move { line_ids: [line.id], to: :plan(plan), from: 0 }
      (new_cost, new_overage) = slow_costs(lines, made + own + [move])
      raised = List.filled_by(12, month => new_overage[month] > overage[month])
      if cost - new_cost > 2500 and not raised.has(true) {
        qualified.push((cost - new_cost, plan.allowance, move))
      }
    }

    if qualified.max_by(it => (it.0, it.1)) is some(winner) { own.push(winner.2) }
  }

  Plan.all.sorted_by(plan => plan.allowance).filter_map(plan => {
    line_ids = own.filter(it => it.to == :plan(plan)).flat_map(it => it.line_ids)
    if line_ids.is_empty() { none } else { some(Move { line_ids, to: :plan(plan), from: 0 }) }
  })
}

test "the search for plans chooses as the slow model does, for any lines and moves" (
  sample: Sample,
) {
  set_time_limit(120s)
  year = sample.year()
  expect suggest_plans(year) == slow_plans(year.lines.value, year.moves)
}
