import test_tabs { css, open_tab }
import ../customers/kestrel
import ../helpers {
  change_plan, cheaper_grouping, cheaper_plans, listed_moves, open_example,
  open_with_a_cheaper_grouping, pool_button, proposed_total, totals,
}
import ../rules/replay { Year }
import ../wording { describe_move }

with test_tabs

test "asking twice proposes the moves once, and says that there's no more to find" {
  tab = open_example()
  tab.click(cheaper_grouping)
  tab.click(cheaper_grouping)
  expect listed_moves(tab) == ["Cleo Park to Office, from January"]
  expect tab.texts(css(".verdict")) == ["Saves $222.00 over the year"]
  expect tab.has_text(css(".toast"), "No other move")
}

test "a search that finds nothing says what it tried, since another move may still save" {
  set_time_limit(120s)
  tab = open_tab("/")
  tab.click("Sales")
  tab.click("Select all 22")
  tab.click(pool_button("field"))
  while tab.count(css(".toast")) == 0 { tab.click(cheaper_grouping) }

  notice = tab.texts(css(".toast")).join("")
  tab.click("Heavy")
  tab.click("Select all 5")
  tab.type("Starting month", "June 1")
  expect tab.texts(css(".destination:has(.pool-global) small")) == ["Saves $434.68"]
  expect notice.contains("from January") and notice.contains("may still save")
}

test "one Undo takes back all the suggested moves" {
  tab = open_tab("/")
  tab.click(css("#bills .blank .find-grouping"))
  expect listed_moves(tab).size > 1 and tab.count(css(".verdict.saving")) == 1
  tab.click("Undo")
  expect listed_moves(tab).size == 0
}

test "every move that the search finds is proposed, in order" {
  set_time_limit(120s)
  lines = kestrel.lines()
  tab = open_with_a_cheaper_grouping()
  expect listed_moves(tab) == suggest_pools(Year(lines, [])).map(move => describe_move(move, lines))
}

test "asking twice for plans proposes them once, and adds no second step of Undo" {
  tab = open_example()
  tab.click(css("#bills .blank .find-plans"))
  expect tab.count(css(".toast")) == 0
  tab.click(cheaper_plans)
  expect tab.has_text(css(".toast"), "No other plan")
  expect listed_moves(tab) == ["Ada Moss and Ben Okoro to the 3 GB plan, from January"]
  expect proposed_total(tab) == "$1,674.00" and tab.texts(css(".outcomes")) == ["3 unchanged"]
  tab.click("Undo")
  expect listed_moves(tab).size == 0 and tab.is_disabled("Undo")
}

test "the search for plans builds on the proposal, whatever is being shown" {
  set_time_limit(120s)
  tab = open_with_a_cheaper_grouping()
  expect proposed_total(tab) == "$34,126.38"
  for choice in ["Leadership", "March", "Chart as billed"] { tab.click(choice) }
  tab.click(cheaper_plans)
  expect listed_moves(tab)[5..] == ["40 lines to the 3 GB plan, from January"]
  amounts = tab.texts(css(".proposed .amount"))
  expect (amounts[0], amounts[3], amounts[4]) == ("$27,895.30", "$47.70", "$30,248.08")
}

test "it adds a change for each plan, smallest first, as one step of Undo" {
  set_time_limit(120s)
  tab = open_tab("/")
  tab.click(cheaper_plans)
  expect listed_moves(tab)
    == ["57 lines to the 3 GB plan, from January", "12 lines to the 12 GB plan, from January"]
  expect proposed_total(tab) == "$31,647.62"
  expect tab.texts(css(".outcomes")) == ["9 avoided, 2 reduced"]
  tab.click("Undo")
  expect totals(tab) == "$43,547.87"
}

test "the search for a grouping changes only pools, and prices them with the proposed plans" {
  tab = open_example()
  change_plan(tab, "Cleo Park", "6 GB", "January")
  tab.click(cheaper_grouping)
  expect listed_moves(tab)
    == ["Cleo Park to the 6 GB plan, from January", "Cleo Park to Office, from January"]
  expect proposed_total(tab) == "$1,500.00"
}
