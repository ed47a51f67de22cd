import test_tabs { BrowserTab, css, wait }
import ../helpers { move_line, open_example }

with test_tabs

fn charges(tab: BrowserTab, width: Size) -> List<Text> {
  entries = tab.texts(css("#charges .entry"))
  List.filled_by(entries.size / width, row => entries[row * width..(row + 1) * width].join(" "))
}

test "before any move there's one bill, and its charges" {
  tab = open_example()
  expect tab.texts(css(".invoice .amount"))
    == ["$1,447.50", "$164.50", "$50.00", "$228.00", "$1,890.00"]
  expect charges(tab, 3) == ["July Field $90.00", "August Field $120.00", "October Global $18.00"]
}

test "a move sets the two bills side by side, and names the charges that it avoids" {
  tab = open_example()
  move_line(tab, "Cleo Park", "office", "June")
  expect tab.is_focused(css("#bills"))
  expect tab.texts(css(".billed .sum .amount")) == ["$1,890.00"]
  expect tab.texts(css(".proposed .amount"))
    == ["$1,447.50", "$157.50", "$50.00", "$18.00", "$1,673.00"]
  expect tab.texts(css(".proposed .change")) == ["−$7.00", "−$210.00", "−$217.00"]
  expect tab.texts(css(".verdict")) == ["Saves $217.00 over the year"]
  expect tab.texts(css(".moves li")) == ["Cleo Park to Office, from June"]
  expect tab.texts(css(".outcomes")) == ["2 avoided, 1 unchanged"]
  expect charges(tab, 5) == [
    "July Field $90.00 $0.00 Avoided",
    "August Field $120.00 $0.00 Avoided",
    "October Global $18.00 $18.00 Unchanged",
  ]
}

test "a move that avoids overage can still cost more" {
  // Dev's pool fee falls by $8 a month, but Office bills his 10 GB abroad at $25.
  tab = open_example()
  move_line(tab, "Dev Rao", "office", "January")
  expect tab.texts(css(".proposed .change")) == ["−$96.00", "+$250.00", "−$18.00", "+$136.00"]
  expect tab.texts(css(".verdict.loss")) == ["Costs $136.00 more over the year"]
}

test "no filter changes either bill" {
  tab = open_example()
  move_line(tab, "Ada Moss", "field", "July")
  bills = tab.texts(css("#bills"))
  for choice in ["Sales", "Light", "March"] {
    tab.click(choice)
    expect tab.texts(css("#bills")) == bills
  }
}

test "playing the year changes neither bill, nor the saved moves, nor a preview" {
  tab = open_example()
  move_line(tab, "Ada Moss", "field", "July")
  tab.click("Select Dev Rao")
  money = css("#bills, .comparison, h1, .destination")
  (shown, saved) = (tab.texts(money), tab.stored(:local, "proposals"))
  tab.click("Leadership")
  tab.click("Play the year")
  while tab.is_visible("Pause") {
    expect tab.texts(money) == shown
    wait(1.5s)
  }

  expect tab.texts(money) == shown and tab.stored(:local, "proposals") == saved
}

test "a move that's made under a filter still replays every line and month" {
  tab = open_example()
  tab.click("Field service")
  tab.click("December")
  move_line(tab, "Cleo Park", "office", "June")
  expect tab.texts(css(".sum .amount")) == ["$1,890.00", "$1,673.00"]
}

test "removing one move keeps the others" {
  tab = open_example()
  move_line(tab, "Dev Rao", "office", "January")
  move_line(tab, "Cleo Park", "office", "June")
  tab.click("Remove move 1")
  expect tab.texts(css(".sum .amount")) == ["$1,890.00", "$1,673.00"]
}

test "removing a later move keeps the earlier ones" {
  tab = open_example()
  move_line(tab, "Dev Rao", "office", "January")
  move_line(tab, "Cleo Park", "office", "June")
  tab.click("Remove move 2")
  expect tab.texts(css(".comparison .loss")) == ["Costs $136.00 more"]
}
