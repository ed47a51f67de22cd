import ../customers/worked_example { ExampleMoves }
import ./samples { Sample }

test "it moves the one line that matters, and leaves savings that aren't worth the trouble" {
  lines = worked_example.lines()
  suggested = suggest_pools(Year(lines, []))
  expect suggested == [Move { line_ids: [3], to: :pool(:office), from: 0 }]
  expect suggest_pools(Year(lines, suggested)).is_empty()
}

test "every suggested move lowers the bill, whatever came before it" (drawn: ExampleMoves) {
  lines = worked_example.lines()
  var moves = drawn.list()
  for move in suggest_pools(Year(lines, moves)) {
    expect saving_from(move, Year(lines, moves)) > 25.00
    moves.push(move)
  }
}

// What each move of a department, or of one band of it, would save beyond $25 a line.
fn gains(year: Year) -> List<Usd> {
  var found = List<Usd>()
  for department in Department.all {
    for band in [none] + Band.all.map(it => some(it)) {
      group = year.lines.filter(
        it => it.department == department and (band is none or band == band_of(it))
      )
      for pool in Pool.all {
        wanted = Move { line_ids: group.map(it => it.id), to: :pool(pool), from: 0 }
        found.push(gain_from(wanted.trimmed(year.lines.value, year.moves) else continue, year))
      }
    }
  }

  found
}

fn gain_from(move: Move, year: Year) -> Usd {
  saving_from(move, year) - Usd.units(2500 * move.line_ids.size)
}

// A search that found nothing would keep all of its claims.
test "each suggestion is the best on offer, and it stops early only when none is left" (
  sample: Sample,
) {
  set_time_limit(120s)
  var year = sample.year()
  suggested = suggest_pools(year)
  for move in suggested {
    expect gains(year).max() == gain_from(move, year)
    year = year.regrouped(year.moves + [move])
  }

  expect suggested.size == 5 or gains(year).all(gain => gain <= 0)
}
