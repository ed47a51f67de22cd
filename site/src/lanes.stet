// The shapes in the chart of each pool's balance. They're measured in days across and in megabytes
// up from zero, and the view stretches them to fit.
import ./rules/calendar { month_count }
import ./rules/daily { Level, dry_day, level_after, running_demand }
import ./rules/replay { Statement, Year }
import ./rules/tariff { Pool }

// `levels` begins at the start of the month, and then has one for the end of each day.
pub data Stretch { statement: Statement, levels: List<Level>, dry_day: Int? }

pub fn stretches(year: Year, pool: Pool) -> List<Stretch> {
  List.filled_by(month_count, month => {
    statement = year.statement(pool, month)
    running = running_demand(year.lines.value, year.moves, statement)
    levels = [level_after(statement, 0)] + running.map(drawn => level_after(statement, drawn))
    Stretch { statement, levels, dry_day: dry_day(statement.supply(), running) }
  })
}

// How many megabytes a lane has room for above and below its zero line.
pub data Scale { above: Int, below: Int }

// Both groupings share one scale, so that switching between them compares like with like.
pub fn scale_for(pool: Pool, billed: Year, proposed: Year) -> Scale {
  statements = (billed.statements + proposed.statements).filter(it => it.pool == pool)
  above = max(1000, statements.map(it => max(it.supply(), it.load.demand)).max() else 0)
  Scale { above, below: max(above / 10, statements.map(it => it.overage).max() else 0) }
}

// An SVG polyline's points. SVG counts downward, so the heights are negated.
pub fn line_points(heights: [Int]) -> Text {
  List.filled_by(heights.size, day => "{day},{-heights[day]}").join(" ")
}

// The same, closed along the zero line to make a polygon.
pub fn area_points(heights: [Int]) -> Text { "0,0 {line_points(heights)} {heights.size - 1},0" }
