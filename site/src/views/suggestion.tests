import test_tabs { css, open_tab }
import ../customers/kestrel
import ../helpers { destination, open_example }
import ../rules/replay { Year }
import ../wording { describe_move }

with test_tabs

test "asking twice proposes the moves once, and says that there's no more to find" {
  tab = open_example()
  tab.click(css(".headline button"))
  tab.click(css(".headline button"))
  expect tab.texts(css(".moves li")) == ["Cleo Park to Office, from January"]
  expect tab.texts(css(".verdict")) == ["Saves $222.00 over the year"]
  expect tab.has_text(css(".toast"), "No other move")
}

test "a search that finds nothing says what it tried, since another move may still save" {
  set_time_limit(120s)
  tab = open_tab("/")
  tab.click("Sales")
  tab.click("Select all 22")
  tab.click(destination("field"))
  while tab.count(css(".toast")) == 0 { tab.click(css(".headline button")) }

  notice = tab.texts(css(".toast")).join("")
  tab.click("Heavy")
  tab.click("Select all 5")
  tab.type("Starting month", "June 1")
  expect tab.texts(css(".destination:has(.pool-global) small")) == ["Saves $434.68"]
  expect notice.contains("from January") and notice.contains("may still save")
}

test "one Undo takes back all the suggested moves" {
  tab = open_tab("/")
  tab.click(css("#bills .blank button"))
  expect tab.count(css(".moves li")) > 1 and tab.count(css(".verdict.saving")) == 1
  tab.click("Undo")
  expect tab.count(css(".moves li")) == 0
}

test "every move that the search finds is proposed, in order" {
  set_time_limit(120s)
  lines = kestrel.lines()
  tab = open_tab("/")
  tab.click(css(".headline button"))
  expect tab.texts(css(".moves li"))
    == suggest_moves(Year(lines, [])).map(move => describe_move(move, lines))
}
