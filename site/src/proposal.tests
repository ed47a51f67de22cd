import random
import test_tabs { BrowserTab, css, open_tab, wait }
import ./customers/worked_example { random_moves }
import ./helpers {
  cheaper_grouping, cheaper_plans, choose_example, choose_kestrel, listed_moves, move_line,
  move_makers, open_example, open_with_a_cheaper_grouping, open_with_a_move, plan_button,
  pool_button, proposed_total, totals,
}
import ./rules/bills { year_bill }
import ./rules/calendar { month_name }
import ./rules/replay { Year }
import ./rules/tariff { Pool }
import ./wording { describe_move, dollars }

with test_tabs

test "the charts can show either grouping" {
  tab = open_with_a_move()
  expect tab.texts(css(".comparison b, .comparison strong.saving"))
    == ["$1,890.00", "$1,673.00", "Saves $217.00"]
  expect tab.texts(css(".showing .badge")) == ["Proposed"]
  expect tab.texts(css(".figures .value"))[4] == "$18.00"
  expect tab.texts(css("h1 em")) == ["$228.00", "107 GB"]
  tab.click("Chart as billed")
  expect tab.texts(css(".showing .badge")) == ["As billed"]
  expect tab.texts(css(".figures .value"))[4] == "$228.00"
  expect tab.texts(css(".lane.pool-field .note")) == ["Jul 23", "Aug 22"]
  expect totals(tab) == "$1,890.00 $1,673.00"
}

test "the ledger and the table of lines follow the grouping that's charted" {
  tab = open_with_a_move()
  expect tab.texts(css("#ledger .entry"))[6..8] == ["Field", "60,000"]
  tab.click("Chart as billed")
  expect tab.texts(css("#ledger .entry"))[6..8] == ["Field", "144,000"]
  tab.click("Field service")
  expect tab.texts(css("#lines tbody .pool-name")) == ["Field"]
}

test "charting the year as billed changes no bill, preview, download or suggestion" {
  tab = open_example()
  move_line(tab, "Cleo Park", "office", "January")
  tab.click("Select Cleo Park")
  money = css("#bills, .comparison, .destination")
  shown = tab.texts(money)
  tab.click("Download the monthly statements")
  tab.click("Chart as billed")
  expect tab.texts(money) == shown
  tab.click("Download the monthly statements")
  expect tab.downloads()[1].text() == tab.downloads()[0].text()
  tab.click(cheaper_grouping)
  expect tab.has_text(css(".toast"), "No other move")
}

test "a new move brings the proposal back to the charts" {
  tab = open_with_a_move()
  tab.click("Chart as billed")
  move_line(tab, "Dev Rao", "office", "January")
  expect tab.texts(css(".showing .badge")) == ["Proposed"]
}

test "a move and a fresh start can each be undone and redone" {
  tab = open_with_a_move()
  tab.click("Start over")
  expect totals(tab) == "$1,890.00"
  tab.click("Undo")
  expect totals(tab) == "$1,890.00 $1,673.00"
  tab.press("ctrl+z")
  expect totals(tab) == "$1,890.00" and tab.is_disabled("Undo")
  tab.click("Redo")
  expect totals(tab) == "$1,890.00 $1,673.00"
}

test "a move keeps all the lines that were selected, when an earlier move is removed" {
  tab = open_example()
  move_line(tab, "Cleo Park", "office", "January")
  tab.click("Select Dev Rao")
  move_line(tab, "Cleo Park", "office", "June")
  tab.click("Remove move 1")

  // Cleo saves $217. Dev adds $250 of roaming, and saves $18 of overage and $56 in fees.
  expect totals(tab) == "$1,890.00 $1,849.00"
  expect listed_moves(tab) == ["Cleo Park and Dev Rao to Office, from June"]
}

// Any two such moves have a line in common.
fn takes_two_of_three(move: Move) -> Bool { [1, 3, 4].count(id => move.line_ids.has(id)) == 2 }

// Makes the move on the page. It's false if its lines are all in that pool already.
fn try_moving(tab: BrowserTab, move: Move, pool: Pool) -> Bool {
  names = worked_example.lines().filter(line => move.takes(line)).map(line => line.name)
  for name in names { tab.click("Select {name}") }
  tab.type("Starting month", "{month_name(move.from)} 1")
  if tab.is_disabled(pool_button(pool.name)) {
    for name in names { tab.click("Select {name}") }
    return false
  }

  tab.click(pool_button(pool.name))
  true
}

// The cases come from one seed and share a tab, since opening a tab for each takes minutes in all.
test "the proposed bill is that of the moves as they were asked for, less any that are removed" {
  set_time_limit(120s)
  lines = worked_example.lines()
  tab = open_example()
  var rng = random.new(1), asked = List<Move>()
  for _ in 0..25 {
    while asked.size < 3 {
      move = random_moves(1, edit rng)[0]
      :pool(pool) = move.to else continue
      if takes_two_of_three(move) and try_moving(tab, move, pool) { asked.push(move) }
    }

    position = rng.below(asked.size)
    tab.click("Remove move {position + 1}")
    asked.remove(position)
    expect proposed_total(tab) == dollars(year_bill(Year(lines, asked)).total())
  }
}

test "a double click removes just the move that was clicked, as one step of Undo" {
  set_time_limit(120s)
  tab = open_with_a_cheaper_grouping()
  tab.double_click("Remove move 1")
  expect listed_moves(tab).size == 4
  expect listed_moves(tab)[0] == "16 moderate-use Engineering lines to Devices, from January"
  expect tab.texts(css(".comparison .saving")) == ["Saves $5,252.57"]
  tab.click("Undo")
  expect listed_moves(tab).size == 5
  expect tab.texts(css(".comparison .saving")) == ["Saves $9,421.49"]
}

// The × is tried on the first, a middle and the last row, and on one of two equal moves.
test "a double click on any control that makes or removes moves does just what one click does" {
  set_time_limit(120s)
  tab = open_example()
  move_line(tab, "Dev Rao", "office", "January")
  move_line(tab, "Dev Rao", "field", "January")
  move_line(tab, "Dev Rao", "office", "January")
  move_line(tab, "Ada Moss", "global", "July")
  tab.click("Remove move 2")
  before = listed_moves(tab)
  removers = List.filled_by(before.size, at => "Remove move {at + 1}")
  for control in removers + ["Start over"] + move_makers("12 GB") {
    var results = List<List<Text>>()
    for is_double in [false, true] {
      if not tab.is_checked("Select Ben Okoro") { tab.click("Select Ben Okoro") }
      if is_double { tab.double_click(control) } else { tab.click(control) }
      results.push(listed_moves(tab))
      tab.click("Undo")
      expect listed_moves(tab) == before
    }

    expect results[0] != before and results[1] == results[0]
  }
}

// A move brings the bills to the top of the window, so the second click falls somewhere on them.
test "a double click on a plan's button doesn't start over, when that has come under the pointer" {
  set_time_limit(120s)
  tab = open_example()
  tab.resize(360, 800)
  move_line(tab, "Cleo Park", "office", "January")
  wait(1s)
  (button, spot) = (plan_button("12 GB"), tab.bounding_box("Start over"))
  tab.click("Select Ben Okoro")
  tab.hover(button)
  tab.scroll_by(button, 0.0, tab.bounding_box(button).y - spot.y)
  wait(1s)
  expect (tab.bounding_box(button).y - spot.y).abs() < 2.0
  tab.point_at(button, spot.x + 10.0 - tab.bounding_box(button).x, 10.0)
  tab.double_click(button)
  expect listed_moves(tab).size == 2
}

test "two separate clicks remove two moves" {
  set_time_limit(120s)
  tab = open_with_a_cheaper_grouping()
  tab.click("Remove move 1")
  wait(1s)
  tab.click("Remove move 1")
  expect listed_moves(tab).size == 3
  expect tab.texts(css(".comparison .saving")) == ["Saves $1,602.73"]
}

test "two presses of a key remove two moves, however quick" {
  set_time_limit(120s)
  key = each("enter", "space")
  tab = open_with_a_cheaper_grouping()
  tab.press_in("Remove move 1", key)
  tab.press(key)
  expect listed_moves(tab).size == 3
  expect tab.texts(css(".comparison .saving")) == ["Saves $1,602.73"]
}

test "each customer has its own moves, and they outlast a reload" {
  tab = open_with_a_move()
  choose_kestrel(tab)
  expect listed_moves(tab).size == 0 and tab.is_disabled("Undo")
  tab.click("Select all 124")
  tab.click(pool_button("office"))
  tab.reload()
  expect listed_moves(tab).size == 1
  choose_example(tab)
  expect totals(tab) == "$1,890.00 $1,673.00"
}

test "moves that were saved before plans could be changed still open, and can be added to" {
  tab = open_tab("/")
  earlier = `{"moves_by_customer":{"worked_example":[{"line_ids":[3],"pool":"office","from":5}]}}`
  tab.store(:local, "proposals", earlier, is_heard: false)
  tab.reload()
  choose_example(tab)
  expect totals(tab) == "$1,890.00 $1,673.00"
  move_line(tab, "Dev Rao", "office", "January")
  tab.reload()
  choose_example(tab)
  expect listed_moves(tab) == ["Cleo Park to Office, from June", "Dev Rao to Office, from January"]
}

test "two tabs build one proposal, and neither can undo the other's move" {
  first = open_with_a_move()
  second = open_example()
  move_line(second, "Ada Moss", "global", "October")
  expect listed_moves(first)
    == ["Cleo Park to Office, from June", "Ada Moss to Global, from October"]
  expect first.is_disabled("Undo")
}

test "a fresh start can still be undone after a move for the other customer, in another tab" {
  tab = open_with_a_move()
  tab.click("Start over")
  other = open_tab("/")
  other.click("Select all 124")
  other.click(pool_button("office"))
  expect tab.is_enabled("Undo")
  tab.click("Undo")
  expect totals(tab) == "$1,890.00 $1,673.00"
  expect listed_moves(other).size == 1
}

test "nothing that's done for one customer changes what Undo and Redo do for the other" {
  set_time_limit(120s)
  tab = open_with_a_move()
  move_line(tab, "Dev Rao", "office", "January")
  tab.click("Undo")

  elsewhere = if each(true, false) { tab } else { open_tab("/") }
  choose_kestrel(elsewhere)
  steps = ["Select all 124", pool_button("office"), "Undo"]
  for step in steps[..each(0, 2, 3)] { elsewhere.click(step) }
  choose_example(tab)

  expect tab.is_enabled("Undo") and tab.is_enabled("Redo")
  tab.click("Redo")
  expect totals(tab) == "$1,890.00 $1,809.00"
  tab.click("Undo")
  tab.click("Undo")
  expect totals(tab) == "$1,890.00" and tab.is_disabled("Undo")
}

// Saves a whole proposal for the example, as another tab would. A tab that's frozen, or in the
// back/forward cache, doesn't hear of it.
pub fn save_elsewhere(tab: BrowserTab, moves: [Move], is_heard: Bool = true) {
  theirs = Saved { moves_by_customer: Map.of(["worked_example"], name => ("{name}", copy moves)) }
  tab.store(:local, "proposals", json.encode(theirs), is_heard: is_heard)
}

test "a tab that missed another's move doesn't erase it by making its own" {
  tab = open_example()
  save_elsewhere(tab, [Move { line_ids: [3], to: :pool(:office), from: 5 }], is_heard: false)
  move_line(tab, "Dev Rao", "office", "January")
  expect listed_moves(tab).first() == "Cleo Park to Office, from June"
  expect tab.has_text(css(".toast"), "Another tab had changed the moves")
  move_line(tab, "Dev Rao", "office", "January")
  expect listed_moves(tab) == ["Cleo Park to Office, from June", "Dev Rao to Office, from January"]
}

test "no control erases a move that its tab hasn't shown, or removes one by a stale position" {
  set_time_limit(120s)
  controls = move_makers("3 GB") + ["Remove move 1", "Start over", "Undo", "Redo"]
  control = controls[each(0..controls.size)]
  tab = open_example()
  move_line(tab, "Dev Rao", "office", "January")
  move_line(tab, "Ada Moss", "field", "July")
  tab.click("Undo")
  tab.click("Select Ben Okoro")
  save_elsewhere(tab, [Move { line_ids: [5], to: :pool(:global), from: 8 }], is_heard: false)
  theirs = tab.stored(:local, "proposals")
  tab.click(control)
  expect listed_moves(tab) == ["Eli Stone to Global, from September"]
  expect tab.stored(:local, "proposals") == theirs
  expect tab.is_disabled("Undo") and tab.is_disabled("Redo")
}

test "a damaged save is ignored while the page is open, and leaves the year as billed after that" {
  tab = open_with_a_move()
  tab.store(:local, "proposals", (tab.stored(:local, "proposals") else "").replace(":5", ":12"))
  expect totals(tab) == "$1,890.00 $1,673.00"
  tab.reload()
  choose_example(tab)
  expect totals(tab) == "$1,890.00"
}

test "a move is still made when it can't be saved" {
  tab = open_example()
  tab.set_storage_full(true)
  move_line(tab, "Cleo Park", "office", "June")
  expect totals(tab) == "$1,890.00 $1,673.00"
}

test "a save that's failed or damaged isn't mistaken for another tab's change" {
  tab = open_with_a_move()
  match each("failed", "damaged") {
    "failed" => tab.set_storage_full(true)
    else => tab.store(:local, "proposals", "\{", is_heard: each(true, false))
  }

  move_line(tab, "Dev Rao", "office", "January")
  move_line(tab, "Ada Moss", "field", "July")
  expect listed_moves(tab).size == 3
  tab.click("Undo")
  expect listed_moves(tab).size == 2
}

test "moves that couldn't be saved outlast another tab's save for the other customer" {
  tab = open_with_a_move()
  tab.set_storage_full(true)
  move_line(tab, "Dev Rao", "office", "January")
  move_line(tab, "Ada Moss", "field", "July")
  tab.set_storage_full(false)
  other = open_tab("/")
  other.click("Select all 124")
  other.click(pool_button("office"))
  expect listed_moves(tab).size == 3
  tab.click("Undo")
  expect listed_moves(tab).size == 2 and listed_moves(other).size == 1
}

const unsaved = "Your changes couldn't be saved on this device."

fn unsaved_notices(tab: BrowserTab) -> Int { tab.screen().count(unsaved) }

test "each change that can't be saved brings the notice back, until a save works" {
  set_time_limit(120s)
  tab = open_example()
  tab.set_storage_full(true)
  tab.click(cheaper_grouping)
  expect proposed_total(tab) == "$1,668.00" and unsaved_notices(tab) == 1
  tab.click("Dismiss")
  expect unsaved_notices(tab) == 0
  tab.click(cheaper_plans)
  expect proposed_total(tab) == "$1,452.00" and unsaved_notices(tab) == 1
  tab.click("Dismiss")
  tab.click("Undo")
  expect unsaved_notices(tab) == 1
  tab.click("Redo")
  expect unsaved_notices(tab) == 1
  tab.set_storage_full(false)
  tab.click("Undo")
  expect unsaved_notices(tab) == 0
  tab.reload()
  choose_example(tab)
  expect proposed_total(tab) == "$1,668.00"
}

// The moves that a reload would bring, as they'd be listed.
fn stored_moves(tab: BrowserTab) -> List<Text> {
  stored = json.decode<Saved>(tab.stored(:local, "proposals") else panic("a move has been saved"))
  lines = worked_example.lines()
  stored.moves_of(:worked_example).map(move => describe_move(move, lines))
}

test "after any change, there's one notice if a reload would lose it, and otherwise none" {
  set_time_limit(300s)
  tab = open_with_a_move()
  controls = move_makers("12 GB") + ["Remove move 1", "Start over", "Undo", "Redo"]
  var rng = random.new(1), warned_again = Set<Text>()
  for _ in 0..100 {
    was_dismissed = unsaved_notices(tab) == 1 and rng.chance(0.7)
    if was_dismissed { tab.click("Dismiss") }
    tab.set_storage_full(rng.chance(0.85))
    if not tab.is_checked("Select Ben Okoro") { tab.click("Select Ben Okoro") }
    (shown, notices) = (listed_moves(tab), unsaved_notices(tab))
    offered = controls.filter(it => tab.is_visible(it) and tab.is_enabled(it))
    control = offered[rng.below(offered.size)]
    tab.click(control)
    wait(11s)  // A search that finds nothing has a toast of its own until then.
    changed = listed_moves(tab)
    wanted = if changed == shown { notices } else if changed == stored_moves(tab) { 0 } else { 1 }
    expect unsaved_notices(tab) == wanted
    if was_dismissed and wanted == 1 { warned_again.add(control) }
  }

  expect warned_again.size == controls.size
}

test "the notice of an unsaved change stays in sight, for either customer, and isn't printed" {
  set_time_limit(120s)
  tab = open_example()
  tab.set_storage_full(true)
  tab.click(cheaper_grouping)
  choose_kestrel(tab)
  wait(10m)
  for width in [320, 1024] {
    tab.resize(width, 800)
    button = tab.bounding_box("Dismiss")
    expect 0.0 < button.y < 800.0 - button.height and 0.0 < button.x < F64(width) - button.width
  }

  tab.set_printing(true)
  expect unsaved_notices(tab) == 0
  tab.set_printing(false)
  expect unsaved_notices(tab) == 1
}

test "the keys undo and redo a move, and the line's row follows" {
  tab = open_with_a_move()
  move_line(tab, "Cleo Park", "field", "September")
  note = css("#lines .history")
  expect proposed_total(tab) == "$1,677.00"
  expect tab.texts(note) == ["Left Field in Jun, Office in Sep"]
  tab.press("ctrl+z")
  expect proposed_total(tab) == "$1,673.00" and tab.texts(note) == ["Left Field in Jun"]
  tab.press("ctrl+shift+z")
  expect proposed_total(tab) == "$1,677.00"
}

test "OK ends the notice of an unsaved change, and only a change to the moves brings it back" {
  set_time_limit(120s)
  tab = open_example()
  tab.set_storage_full(true)
  tab.click(cheaper_grouping)
  tab.click("OK")
  expect unsaved_notices(tab) == 0
  tab.click("Sales")
  tab.click("Chart as billed")
  tab.type("Arrange by", "Batch")
  expect unsaved_notices(tab) == 0
  tab.click("Start over")
  expect unsaved_notices(tab) == 1 and totals(tab) == "$1,890.00"
}

test "moves to a pool and to a plan open from the text that the page saves today" {
  tab = open_tab("/")
  to_office = `{"stet_version":2,"line_ids":[3],"to":{"pool":"office"},"from":5}`
  to_basic = `{"stet_version":2,"line_ids":[1],"to":{"plan":"basic"},"from":2}`
  text = `{"moves_by_customer":{"worked_example":[` + to_office + "," + to_basic + "]}}"
  tab.store(:local, "proposals", text, is_heard: false)
  tab.reload()
  choose_example(tab)
  expect listed_moves(tab)
    == ["Cleo Park to Office, from June", "Ada Moss to the 3 GB plan, from March"]
}

test "a change that's refused for another tab's still brings the proposal back to the charts" {
  tab = open_with_a_move()
  tab.click("Chart as billed")
  save_elsewhere(tab, [Move { line_ids: [5], to: :pool(:global), from: 8 }], is_heard: false)
  tab.click("Start over")
  expect tab.has_text(css(".toast"), "Another tab had changed the moves")
  expect tab.texts(css(".showing .badge")) == ["Proposed"]
}
