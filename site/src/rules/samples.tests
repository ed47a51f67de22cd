// Makes lines for the rules' tests.
import ./calendar { Month, days_before, days_in, month_count }
import ./grouping { Move }
import ./lines { Department, Line, Service, Usage, Use }
import ./replay { Year }
import ./tariff { Plan, Pool }

type Day = Int where 0 <= it <= 364

// A line uses `daily` on each day between its two `ends`, and more on the days of its `bursts`.
data Sketch {
  department: Department,
  plan: Plan,
  pool: Pool,
  ends: (Day, Day),
  daily: u8,
  bursts: List<Burst>,
}

data Burst { day: Day, home: u16, roaming: u16 }

// A generated customer, and some moves of its lines.
pub data Sample { sketches: List<Sketch>, moves: List<Move> }

pub fn Sample.year(self) -> Year {
  // One id belongs to no line, as may happen in a saved proposal.
  moves = @moves.map(move => Move {
    ..move,
    line_ids: move.line_ids.map(id => id.floor_mod(@sketches.size + 1)),
  })

  Year(List.filled_by(@sketches.size, id => @sketches[id].line(id)), moves)
}

fn Sketch.line(self, id: Int) -> Line {
  // The last day counts back from the year's end, so that small numbers give a long service.
  (one, other) = (@ends.0, 364 - @ends.1)
  service = Service { first: min(one, other), last: max(one, other) }
  var days = List.filled(365, Use {})
  for day in service.first..=service.last { days[day].home = @daily }
  for burst in @bursts {
    days[burst.day.clamp(service.first, service.last)] = Use {
      home: burst.home,
      roaming: burst.roaming,
    }
  }

  usage = List.filled_by(month_count, month => Usage(days[days_before(month)..][..days_in(month)]))
  Line { id, name: "Line {id}", department: @department, plan: @plan, pool: @pool, service, usage }
}

// A year in which data is used on just one day.
pub fn one_day(busy_month: Month, busy_day: Int, use: Use) -> List<Usage> {
  List.filled_by(month_count, month => {
    var days = List.filled(days_in(month), Use {})
    if month == busy_month { days[busy_day] = use }
    Usage(days)
  })
}
