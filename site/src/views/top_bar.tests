import test_tabs { css }
import ../helpers { cheaper_grouping, move_line, open_example, open_with_a_move, totals }
import ../rules/grouping { Move }
import ../saved_moves { save_elsewhere }

with test_tabs

test "the charts can show either grouping" {
  tab = open_with_a_move()
  expect tab.texts(css(".comparison b, .comparison strong.saving"))
    == ["$1,890.00", "$1,673.00", "Saves $217.00"]
  expect tab.texts(css(".showing .badge")) == ["Proposed"]
  expect tab.texts(css(".figures .value"))[4] == "$18.00"
  expect tab.texts(css("h1 em")) == ["$228.00", "107 GB"]
  tab.click("Chart as billed")
  expect tab.texts(css(".showing .badge")) == ["As billed"]
  expect tab.texts(css(".figures .value"))[4] == "$228.00"
  expect tab.texts(css(".lane.pool-field .note")) == ["Jul 23", "Aug 22"]
  expect totals(tab) == "$1,890.00 $1,673.00"
}

test "the ledger and the table of lines follow the grouping that's charted" {
  tab = open_with_a_move()
  expect tab.texts(css("#ledger .entry"))[6..8] == ["Field", "60,000"]
  tab.click("Chart as billed")
  expect tab.texts(css("#ledger .entry"))[6..8] == ["Field", "144,000"]
  tab.click("Field service")
  expect tab.texts(css("#lines tbody .pool-name")) == ["Field"]
}

test "charting the year as billed changes no bill, preview, download or suggestion" {
  tab = open_example()
  move_line(tab, "Cleo Park", "office", "January")
  tab.click("Select Cleo Park")
  money = css("#bills, .comparison, .destination")
  shown = tab.texts(money)
  tab.click("Download the monthly statements")
  tab.click("Chart as billed")
  expect tab.texts(money) == shown
  tab.click("Download the monthly statements")
  expect tab.downloads()[1].text() == tab.downloads()[0].text()
  tab.click(cheaper_grouping)
  expect tab.has_text(css(".toast"), "No other move")
}

test "a new move brings the proposal back to the charts" {
  tab = open_with_a_move()
  tab.click("Chart as billed")
  move_line(tab, "Dev Rao", "office", "January")
  expect tab.texts(css(".showing .badge")) == ["Proposed"]
}

test "a change that's refused for another tab's still brings the proposal back to the charts" {
  tab = open_with_a_move()
  tab.click("Chart as billed")
  save_elsewhere(tab, [Move { line_ids: [5], to: :pool(:global), from: 8 }], is_heard: false)
  tab.click("Start over")
  expect tab.has_text(css(".toast"), "Another tab had changed the moves")
  expect tab.texts(css(".showing .badge")) == ["Proposed"]
}
