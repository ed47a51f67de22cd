import random
import test_tabs { BrowserTab, css, open_tab, role }
import ../helpers { move_line }

with test_tabs

const notice = "The saved moves couldn't be read, so the year is shown as billed."

fn alerts(tab: BrowserTab) -> List<Text> { tab.texts(role(:alert)).filter(it => it != "") }

test "a save that can't be read gets a notice, for either customer, until a move is made" {
  set_time_limit(120s)
  tab = open_tab("/")
  tab.click(css(".headline button"))
  tab.store(:local, "proposals", "not moves")
  tab.reload()
  expect tab.texts(css(".sum .amount")) == ["$43,547.87"]
  expect alerts(tab) == [notice]
  tab.type("Customer", "Moss & Park (a worked example)")
  expect alerts(tab) == [notice]
  move_line(tab, "Cleo Park", "office", "January")
  expect alerts(tab) == []
  expect tab.stored(:local, "proposals.unread") == "not moves"
  tab.reload()
  expect alerts(tab) == []
  tab.type("Customer", "Moss & Park (a worked example)")
  expect tab.texts(css(".proposed .sum .amount")) == ["$1,668.00"]
}

test "however a save is damaged, the page opens with its moves or says that it can't" {
  set_time_limit(120s)
  tab = open_tab("/")
  tab.click(css(".headline button"))
  whole = tab.stored(:local, "proposals") else panic("the suggestion is saved")
  var damaged: List<Text> = [
    "",
    "null",
    "[]",
    `{"moves_by_customer":7}`,
    whole + whole,
    whole.replace(`"from":0`, `"from":12`),
    whole.replace(`"from":0`, `"from":"January"`),
    whole.replace("office", "lounge"),
    whole.replace("line_ids", "lines"),
  ]

  var rng = random.new(1)
  for _ in 0..4 { damaged.push(whole.first_bytes(rng.below(whole.size))) }

  // Each is the saved text, the number of moves that are shown, and whether there's a notice.
  var saves: List<(Text?, Int, Bool)> = [
    (none, 0, false),
    (whole, 5, false),
    (`{"moves_by_customer":{"kestrel":[]}}`, 0, false),
  ]
  for text in damaged { saves.push((text, 0, true)) }

  for (text, move_count, has_notice) in saves {
    tab.store(:local, "proposals", text, is_heard: false)
    tab.reload()
    expect tab.count(css(".moves li")) == move_count
    expect alerts(tab) == if has_notice { [notice] } else { [] }
    expect tab.stored(:local, "proposals") == text
  }
}
