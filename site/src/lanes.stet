// The shapes in the chart of each pool's balance. They're measured in days across and in megabytes
// up from zero, and the view stretches them to fit.
import ./rules/calendar { Month, days_in, month_count }
import ./rules/daily { Level, drawn_after, dry_day, level_after, running_demand }
import ./rules/replay { Statement, Year }
import ./rules/tariff { Pool }

// `levels` begins at the start of the month, and then has one for the end of each day.
pub data Stretch { statement: Statement, levels: List<Level>, dry_day: Int? }

pub fn stretches(year: Year, pool: Pool) -> List<Stretch> {
  claim result.size == month_count
  claim every month, it in result { identical(it, stretch_of(year, pool, month)) }

  List.filled_by(month_count, month => stretch_of(year, pool, month))
}

fn stretch_of(year: Year, pool: Pool, month: Month) -> Stretch {
  spec account = year.account(pool)
  spec supply = account.kept_after(month) + account.granted(month)
  claim identical(result.statement, year.statement(pool, month))

  // A month has a dry date exactly when it has overage, and that's the day when the data ran out.
  claim (result.dry_day is none) == (result.statement.overage == 0)
  claim if result.dry_day is some(day) {
    0 <= day < days_in(month)
      and drawn_after(account, month, day) <= supply < drawn_after(account, month, day + 1)
  }

  // The shape begins and ends where the statement does.
  claim result.levels.size == days_in(month) + 1
  claim result.levels[0].rolled_over == account.kept_after(month)
    and result.levels[0].fresh == account.granted(month)
  claim result.levels.last() is some(end)
    and end.overage == result.statement.overage
    and end.rolled_over + end.fresh
      == result.statement.expired + result.statement.closing.lots.sum()

  statement = year.statement(pool, month)
  running = running_demand(year.lines.value, year.moves, statement)
  levels = [level_after(statement, 0)] + running.map(drawn => level_after(statement, drawn))
  Stretch { statement, levels, dry_day: dry_day(statement.supply(), running) }
}

// How many megabytes a lane has room for above and below its zero line.
pub data Scale { above: Int, below: Int }

// Both groupings share one scale, so that switching between them compares like with like.
pub fn scale_for(pool: Pool, billed: Year, proposed: Year) -> Scale {
  statements = (billed.statements + proposed.statements).filter(it => it.pool == pool)
  above = max(1000, statements.map(it => max(it.supply(), it.load.demand)).max() else 0)
  Scale { above, below: max(above / 10, statements.map(it => it.overage).max() else 0) }
}

// An SVG polyline's points. SVG counts downward, so the heights are negated.
pub fn line_points(heights: [Int]) -> Text {
  List.filled_by(heights.size, day => "{day},{-heights[day]}").join(" ")
}

// The same, closed along the zero line to make a polygon.
pub fn area_points(heights: [Int]) -> Text { "0,0 {line_points(heights)} {heights.size - 1},0" }
