import csv
import test_tabs { BrowserTab, css, open_tab }
import ../helpers {
  change_plan, choose_example, listed_moves, move_line, open_example, open_with_a_move, plan_button,
  pool_button, proposed_total, search_lines, totals,
}

with test_tabs

test "each pool's button says what the move would save" {
  // From June, Office avoids $210 and costs $1 less for seven months. Devices saves $14 in fees,
  // but has 24 GB of overage at $20.
  tab = open_example()
  expect tab.is_disabled(pool_button("office"))
  tab.click("Select Cleo Park")
  tab.type("Starting month", "June 1")
  previews = tab.texts(css(".destination small"))
  expect (previews[0], previews[1], previews[3])
    == ("Saves $217.00", "Already there", "Costs $256.00 more")
  expect tab.is_disabled(pool_button("field"))
}

test "a second move is priced against the first" {
  tab = open_with_a_move()
  tab.click("Select Cleo Park")
  expect tab.texts(css(".destination small"))[..2] == ["Already there", "Costs $217.00 more"]
}

test "a move replays the later months, and clears the selection" {
  tab = open_with_a_move()
  expect tab.texts(css(".lane.pool-office .note")).join(" ") == "2 7 6.5 7.5 2 11 11 11"
  expect tab.texts(css(".lane.pool-field .note")) == ["10"]
  expect tab.count(css(".cell.spared")) == 2
    and tab.count(css(".pool-field .spared:nth-child(7)")) == 1
  expect tab.texts(css("#lines .history")) == ["Left Field in Jun"]
  expect not tab.is_checked("Select Cleo Park") and tab.is_disabled(pool_button("global"))
}

test "a whole department can be moved, though it fills several pages" {
  tab = open_tab("/")
  tab.click("Field service")
  tab.click("Select all 33")
  tab.click(pool_button("office"))
  expect tab.texts(css(".lane.pool-field .total")) == ["0 GB over", "0 GB expired"]
}

fn plan_previews(tab: BrowserTab) -> List<Text> { tab.texts(css(".destination small"))[4..] }

test "each plan's button says what it would save, or why it's disabled" {
  tab = open_example()
  expect plan_previews(tab).all(it => it == "Select lines first")
  tab.click("Select Ada Moss")
  expect plan_previews(tab)
    == ["Trackers only", "Saves $108.00", "Already on it", "Costs $168.00 more"]
  expect ["1 GB", "3 GB", "6 GB", "12 GB"].map(it => tab.is_disabled(plan_button(it)))
    == [true, false, true, false]
  tab.click(plan_button("3 GB"))
  expect listed_moves(tab) == ["Ada Moss to the 3 GB plan, from January"]
  expect tab.texts(css(".proposed .amount"))
    == ["$1,339.50", "$164.50", "$50.00", "$228.00", "$1,782.00"]
  ledger = tab.texts(css(".equation strong"))
  expect (ledger[0], ledger[2]) == ("349,500", "74,000")
}

test "the 1 GB plan is offered to trackers, even on another plan, but not with any other line" {
  set_time_limit(120s)
  tab = open_tab("/")
  search_lines(tab, "logistics 01")
  change_plan(tab, "Trailer tracker 01", "3 GB", "January")
  tab.click("Select Trailer tracker 01")
  expect tab.is_enabled(plan_button("1 GB"))
  tab.click("Select Van tablet 01")
  expect tab.is_disabled(plan_button("1 GB")) and plan_previews(tab)[0] == "Trackers only"
  tab.click("Select Van tablet 01")
  tab.click(plan_button("1 GB"))
  expect proposed_total(tab) == "$43,547.87"
}

test "the chart, the charges and the statements follow each month's plan" {
  tab = open_example()
  change_plan(tab, "Cleo Park", "6 GB", "November")
  expect tab.attribute(css(".lane.pool-field .cell:nth-child(11)"), "aria-label")
    == "Field in November: 4 GB rolled in, 6 GB granted, 10 GB needed. 0 GB expired, 0 GB rolled on."
  expect tab.texts(css(".lane.pool-field .note")) == ["Jul 23", "Aug 22", "Dec 22"]
  expect tab.texts(css("#charges .entry"))[15..] == ["December", "Field", "$0.00", "$60.00", "New"]
  expect proposed_total(tab) == "$1,922.00"
  tab.click("Download the monthly statements")
  expect csv.rows(tab.downloads()[0].text(), ',')[71].join(" ")
    == "Proposed Field November 4000 6000 10000 0 0 0 0 24.00 2.00 0.00 0.00 26.00"
}

test "plan changes share the list with pool moves, and are removed, undone and saved as they are" {
  tab = open_example()
  move_line(tab, "Cleo Park", "office", "January")
  expect proposed_total(tab) == "$1,668.00"
  change_plan(tab, "Cleo Park", "6 GB", "January")
  expect proposed_total(tab) == "$1,500.00"
  change_plan(tab, "Cleo Park", "12 GB", "June")
  expect proposed_total(tab) == "$1,598.00"
  tab.click("Remove move 1")
  expect proposed_total(tab) == "$2,270.00"
  change_plan(tab, "Cleo Park", "12 GB", "January")
  expect proposed_total(tab) == "$1,890.00" and listed_moves(tab).size == 3
  tab.click("Undo")
  tab.reload()
  choose_example(tab)
  expect listed_moves(tab)
    == ["Cleo Park to the 6 GB plan, from January", "Cleo Park to the 12 GB plan, from June"]
  tab.click("Start over")
  expect totals(tab) == "$1,890.00"
}
