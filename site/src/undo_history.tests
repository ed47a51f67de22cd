import test_tabs { css, open_tab }
import ./helpers {
  choose_example, choose_kestrel, listed_moves, move_line, open_example, open_with_a_move,
  pool_button, proposed_total, totals,
}

with test_tabs

test "a move and a fresh start can each be undone and redone" {
  tab = open_with_a_move()
  tab.click("Start over")
  expect totals(tab) == "$1,890.00"
  tab.click("Undo")
  expect totals(tab) == "$1,890.00 $1,673.00"
  tab.press("ctrl+z")
  expect totals(tab) == "$1,890.00" and tab.is_disabled("Undo")
  tab.click("Redo")
  expect totals(tab) == "$1,890.00 $1,673.00"
}

test "the keys undo and redo a move, and the line's row follows" {
  tab = open_with_a_move()
  move_line(tab, "Cleo Park", "field", "September")
  note = css("#lines .history")
  expect proposed_total(tab) == "$1,677.00"
  expect tab.texts(note) == ["Left Field in Jun, Office in Sep"]
  tab.press("ctrl+z")
  expect proposed_total(tab) == "$1,673.00" and tab.texts(note) == ["Left Field in Jun"]
  tab.press("ctrl+shift+z")
  expect proposed_total(tab) == "$1,677.00"
}

test "nothing that's done for one customer changes what Undo and Redo do for the other" {
  set_time_limit(120s)
  tab = open_with_a_move()
  move_line(tab, "Dev Rao", "office", "January")
  tab.click("Undo")

  elsewhere = if each(true, false) { tab } else { open_tab("/") }
  choose_kestrel(elsewhere)
  steps = ["Select all 124", pool_button("office"), "Undo"]
  for step in steps[..each(0, 2, 3)] { elsewhere.click(step) }
  choose_example(tab)

  expect tab.is_enabled("Undo") and tab.is_enabled("Redo")
  tab.click("Redo")
  expect totals(tab) == "$1,890.00 $1,809.00"
  tab.click("Undo")
  tab.click("Undo")
  expect totals(tab) == "$1,890.00" and tab.is_disabled("Undo")
}

test "a fresh start can still be undone after a move for the other customer, in another tab" {
  tab = open_with_a_move()
  tab.click("Start over")
  other = open_tab("/")
  other.click("Select all 124")
  other.click(pool_button("office"))
  expect tab.is_enabled("Undo")
  tab.click("Undo")
  expect totals(tab) == "$1,890.00 $1,673.00"
  expect listed_moves(other).size == 1
}

test "two tabs build one proposal, and neither can undo the other's move" {
  first = open_with_a_move()
  second = open_example()
  move_line(second, "Ada Moss", "global", "October")
  expect listed_moves(first)
    == ["Cleo Park to Office, from June", "Ada Moss to Global, from October"]
  expect first.is_disabled("Undo")
}
