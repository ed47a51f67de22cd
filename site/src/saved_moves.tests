import test_tabs { BrowserTab, css, open_tab }
import ./customers/worked_example
import ./helpers {
  choose_example, choose_kestrel, listed_moves, move_line, move_makers, open_example,
  open_with_a_move, pool_button, totals,
}
import ./wording { describe_move }

with test_tabs

// Saves a whole proposal for the example, as another tab would. A tab that's frozen, or in the
// back/forward cache, doesn't hear of it.
pub fn save_elsewhere(tab: BrowserTab, moves: [Move], is_heard: Bool = true) {
  theirs = Saved { moves_by_customer: Map.of(["worked_example"], name => ("{name}", copy moves)) }
  tab.store(:local, "proposals", json.encode(theirs), is_heard: is_heard)
}

// The moves that a reload would bring, as they'd be listed.
pub fn stored_moves(tab: BrowserTab) -> List<Text> {
  stored = json.decode<Saved>(tab.stored(:local, "proposals") else panic("a move has been saved"))
  lines = worked_example.lines()
  stored.moves_of(:worked_example).map(move => describe_move(move, lines))
}

test "each customer has its own moves, and they outlast a reload" {
  tab = open_with_a_move()
  choose_kestrel(tab)
  expect listed_moves(tab).size == 0 and tab.is_disabled("Undo")
  tab.click("Select all 124")
  tab.click(pool_button("office"))
  tab.reload()
  expect listed_moves(tab).size == 1
  choose_example(tab)
  expect totals(tab) == "$1,890.00 $1,673.00"
}

test "moves to a pool and to a plan open from the text that the page saves today" {
  tab = open_tab("/")
  to_office = `{"stet_version":2,"line_ids":[3],"to":{"pool":"office"},"from":5}`
  to_basic = `{"stet_version":2,"line_ids":[1],"to":{"plan":"basic"},"from":2}`
  text = `{"moves_by_customer":{"worked_example":[` + to_office + "," + to_basic + "]}}"
  tab.store(:local, "proposals", text, is_heard: false)
  tab.reload()
  choose_example(tab)
  expect listed_moves(tab)
    == ["Cleo Park to Office, from June", "Ada Moss to the 3 GB plan, from March"]
}

test "moves that were saved before plans could be changed still open, and can be added to" {
  tab = open_tab("/")
  earlier = `{"moves_by_customer":{"worked_example":[{"line_ids":[3],"pool":"office","from":5}]}}`
  tab.store(:local, "proposals", earlier, is_heard: false)
  tab.reload()
  choose_example(tab)
  expect totals(tab) == "$1,890.00 $1,673.00"
  move_line(tab, "Dev Rao", "office", "January")
  tab.reload()
  choose_example(tab)
  expect listed_moves(tab) == ["Cleo Park to Office, from June", "Dev Rao to Office, from January"]
}

test "a damaged save is ignored while the page is open, and leaves the year as billed after that" {
  tab = open_with_a_move()
  tab.store(:local, "proposals", (tab.stored(:local, "proposals") else "").replace(":5", ":12"))
  expect totals(tab) == "$1,890.00 $1,673.00"
  tab.reload()
  choose_example(tab)
  expect totals(tab) == "$1,890.00"
}

test "a move is still made when it can't be saved" {
  tab = open_example()
  tab.set_storage_full(true)
  move_line(tab, "Cleo Park", "office", "June")
  expect totals(tab) == "$1,890.00 $1,673.00"
}

test "a tab that missed another's move doesn't erase it by making its own" {
  tab = open_example()
  save_elsewhere(tab, [Move { line_ids: [3], to: :pool(:office), from: 5 }], is_heard: false)
  move_line(tab, "Dev Rao", "office", "January")
  expect listed_moves(tab).first() == "Cleo Park to Office, from June"
  expect tab.has_text(css(".toast"), "Another tab had changed the moves")
  move_line(tab, "Dev Rao", "office", "January")
  expect listed_moves(tab) == ["Cleo Park to Office, from June", "Dev Rao to Office, from January"]
}

test "no control erases a move that its tab hasn't shown, or removes one by a stale position" {
  set_time_limit(120s)
  controls = move_makers("3 GB") + ["Remove move 1", "Start over", "Undo", "Redo"]
  control = controls[each(0..controls.size)]
  tab = open_example()
  move_line(tab, "Dev Rao", "office", "January")
  move_line(tab, "Ada Moss", "field", "July")
  tab.click("Undo")
  tab.click("Select Ben Okoro")
  save_elsewhere(tab, [Move { line_ids: [5], to: :pool(:global), from: 8 }], is_heard: false)
  theirs = tab.stored(:local, "proposals")
  tab.click(control)
  expect listed_moves(tab) == ["Eli Stone to Global, from September"]
  expect tab.stored(:local, "proposals") == theirs
  expect tab.is_disabled("Undo") and tab.is_disabled("Redo")
}

test "a save that's failed or damaged isn't mistaken for another tab's change" {
  tab = open_with_a_move()
  match each("failed", "damaged") {
    "failed" => tab.set_storage_full(true)
    else => tab.store(:local, "proposals", "\{", is_heard: each(true, false))
  }

  move_line(tab, "Dev Rao", "office", "January")
  move_line(tab, "Ada Moss", "field", "July")
  expect listed_moves(tab).size == 3
  tab.click("Undo")
  expect listed_moves(tab).size == 2
}

test "moves that couldn't be saved outlast another tab's save for the other customer" {
  tab = open_with_a_move()
  tab.set_storage_full(true)
  move_line(tab, "Dev Rao", "office", "January")
  move_line(tab, "Ada Moss", "field", "July")
  tab.set_storage_full(false)
  other = open_tab("/")
  other.click("Select all 124")
  other.click(pool_button("office"))
  expect listed_moves(tab).size == 3
  tab.click("Undo")
  expect listed_moves(tab).size == 2 and listed_moves(other).size == 1
}
