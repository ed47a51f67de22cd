import random
import test_tabs { BrowserTab, css }
import ./customers/worked_example { random_moves }
import ./helpers { listed_moves, move_line, open_example, pool_button, proposed_total, totals }
import ./rules/bills { year_bill }
import ./rules/calendar { month_name }
import ./rules/replay { Year }
import ./rules/tariff { Pool }
import ./wording { dollars }

with test_tabs

test "a move keeps all the lines that were selected, when an earlier move is removed" {
  tab = open_example()
  move_line(tab, "Cleo Park", "office", "January")
  tab.click("Select Dev Rao")
  move_line(tab, "Cleo Park", "office", "June")
  tab.click("Remove move 1")

  // Cleo saves $217. Dev adds $250 of roaming, and saves $18 of overage and $56 in fees.
  expect totals(tab) == "$1,890.00 $1,849.00"
  expect listed_moves(tab) == ["Cleo Park and Dev Rao to Office, from June"]
}

// Any two such moves have a line in common.
fn takes_two_of_three(move: Move) -> Bool { [1, 3, 4].count(id => move.line_ids.has(id)) == 2 }

// Makes the move on the page. It's false if its lines are all in that pool already.
fn try_moving(tab: BrowserTab, move: Move, pool: Pool) -> Bool {
  names = worked_example.lines().filter(line => move.takes(line)).map(line => line.name)
  for name in names { tab.click("Select {name}") }
  tab.type("Starting month", "{month_name(move.from)} 1")
  if tab.is_disabled(pool_button(pool.name)) {
    for name in names { tab.click("Select {name}") }
    return false
  }

  tab.click(pool_button(pool.name))
  true
}

// The cases come from one seed and share a tab, since opening a tab for each takes minutes in all.
test "the proposed bill is that of the moves as they were asked for, less any that are removed" {
  set_time_limit(120s)
  lines = worked_example.lines()
  tab = open_example()
  var rng = random.new(1), asked = List<Move>()
  for _ in 0..25 {
    while asked.size < 3 {
      move = random_moves(1, edit rng)[0]
      :pool(pool) = move.to else continue
      if takes_two_of_three(move) and try_moving(tab, move, pool) { asked.push(move) }
    }

    position = rng.below(asked.size)
    tab.click("Remove move {position + 1}")
    asked.remove(position)
    expect proposed_total(tab) == dollars(year_bill(Year(lines, asked)).total())
  }
}

test "removing one move keeps the others" {
  tab = open_example()
  move_line(tab, "Dev Rao", "office", "January")
  move_line(tab, "Cleo Park", "office", "June")
  tab.click("Remove move 1")
  expect totals(tab) == "$1,890.00 $1,673.00"
}

test "removing a later move keeps the earlier ones" {
  tab = open_example()
  move_line(tab, "Dev Rao", "office", "January")
  move_line(tab, "Cleo Park", "office", "June")
  tab.click("Remove move 2")
  expect tab.texts(css(".comparison .loss")) == ["Costs $136.00 more"]
}
