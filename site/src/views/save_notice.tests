import test_tabs { BrowserTab, css, open_tab, role }
import ../helpers { move_line }

with test_tabs

const notice = "The saved moves couldn't be read, so the year is shown as billed."

fn alerts(tab: BrowserTab) -> List<Text> { tab.texts(role(:alert)).filter(it => it != "") }

test "a save that can't be read gets a notice, for either customer, until a move is made" {
  set_time_limit(120s)
  tab = open_tab("/")
  tab.click(css(".headline button"))
  tab.store(:local, "proposals", "not moves")
  tab.reload()
  expect tab.texts(css(".sum .amount")) == ["$43,547.87"]
  expect alerts(tab) == [notice]
  tab.type("Customer", "Moss & Park (a worked example)")
  expect alerts(tab) == [notice]
  move_line(tab, "Cleo Park", "office", "January")
  expect alerts(tab) == []
  expect tab.stored(:local, "proposals.unread") == "not moves"
  tab.reload()
  expect alerts(tab) == []
  tab.type("Customer", "Moss & Park (a worked example)")
  expect tab.texts(css(".proposed .sum .amount")) == ["$1,668.00"]
}
