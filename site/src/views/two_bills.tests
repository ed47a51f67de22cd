import test_tabs { BrowserTab, css, open_tab, wait }
import ../helpers {
  listed_moves, move_line, open_example, open_with_a_cheaper_grouping, open_with_a_move,
  pool_button, proposed_total, totals,
}

with test_tabs

fn charges(tab: BrowserTab, width: Size) -> List<Text> {
  entries = tab.texts(css("#charges .entry"))
  List.filled_by(entries.size / width, row => entries[row * width..(row + 1) * width].join(" "))
}

test "before any move there's one bill, and its charges" {
  tab = open_example()
  expect tab.texts(css(".invoice .amount"))
    == ["$1,447.50", "$164.50", "$50.00", "$228.00", "$1,890.00"]
  expect charges(tab, 3) == ["July Field $90.00", "August Field $120.00", "October Global $18.00"]
}

test "a move sets the two bills side by side, and names the charges that it avoids" {
  tab = open_with_a_move()
  expect tab.is_focused(css("#bills"))
  expect tab.texts(css(".billed .sum .amount")) == ["$1,890.00"]
  expect tab.texts(css(".proposed .amount"))
    == ["$1,447.50", "$157.50", "$50.00", "$18.00", "$1,673.00"]
  expect tab.texts(css(".proposed .change")) == ["−$7.00", "−$210.00", "−$217.00"]
  expect tab.texts(css(".verdict")) == ["Saves $217.00 over the year"]
  expect listed_moves(tab) == ["Cleo Park to Office, from June"]
  expect tab.texts(css(".outcomes")) == ["2 avoided, 1 unchanged"]
  expect charges(tab, 5) == [
    "July Field $90.00 $0.00 Avoided",
    "August Field $120.00 $0.00 Avoided",
    "October Global $18.00 $18.00 Unchanged",
  ]
}

test "a move that avoids overage can still cost more" {
  // Dev's pool fee falls by $8 a month, but Office bills his 10 GB abroad at $25.
  tab = open_example()
  move_line(tab, "Dev Rao", "office", "January")
  expect tab.texts(css(".proposed .change")) == ["−$96.00", "+$250.00", "−$18.00", "+$136.00"]
  expect tab.texts(css(".verdict.loss")) == ["Costs $136.00 more over the year"]
}

test "a charge that comes back in another pool is shifted, which the list explains" {
  tab = open_example()
  move_line(tab, "Cleo Park", "devices", "January")
  expect proposed_total(tab) == "$2,136.00"
  expect tab.texts(css(".outcomes")) == ["2 shifted, 1 unchanged, 3 new"]
  expect charges(tab, 5) == [
    "June Devices $0.00 $160.00 New",
    "July Field $90.00 $0.00 Shifted",
    "July Devices $0.00 $160.00 New",
    "August Field $120.00 $0.00 Shifted",
    "August Devices $0.00 $160.00 New",
    "October Global $18.00 $18.00 Unchanged",
  ]
  expect tab.texts(css("#charges .hint")) == [
    "A shifted charge is lower or gone in its own pool, but that month's overage across all pools "
      + "is the same or higher.",
  ]
  expect tab.count(css("#charges .badge:is(.success, .primary)")) == 0
}

test "a charge is shifted when its month's overage is the same on both bills" {
  tab = open_example()
  tab.click("Select Ben Okoro")
  move_line(tab, "Cleo Park", "devices", "January")
  expect proposed_total(tab) == "$2,004.00"
  expect tab.texts(css(".outcomes")) == ["2 shifted, 1 unchanged, 3 new"]
  expect charges(tab, 5).filter(it => it.starts_with("August"))
    == ["August Field $120.00 $0.00 Shifted", "August Devices $0.00 $120.00 New"]
}

test "each charge goes by its own month's overage, and not the year's" {
  tab = open_tab("/")
  tab.click("Field service")
  tab.click("Select all 33")
  tab.click(pool_button("devices"))
  expect tab.texts(css(".verdict")) == ["Costs $1,561.80 more over the year"]
  expect tab.texts(css(".outcomes")) == ["3 avoided, 5 shifted, 2 unchanged, 1 increased, 6 new"]
  expect charges(tab, 5).filter(it => it.ends_with("Shifted") or it.ends_with("Avoided")) == [
    "March Devices $130.38 $0.00 Avoided",
    "June Field $1,202.21 $0.00 Shifted",
    "July Field $2,263.80 $0.00 Shifted",
    "August Field $1,733.39 $0.00 Shifted",
    "September Field $1,048.56 $0.00 Shifted",
    "October Field $257.39 $0.00 Shifted",
    "November Devices $311.28 $0.00 Avoided",
    "December Devices $442.60 $0.00 Avoided",
  ]
}

test "a charge that's only lower is reduced if its month's overage falls, and otherwise shifted" {
  tab = open_tab("/")
  for step in ["Field service", "Extreme", "Select all 5", pool_button("devices")] {
    tab.click(step)
  }

  expect tab.texts(css(".outcomes"))
    == ["1 avoided, 2 reduced, 3 shifted, 2 unchanged, 3 increased, 6 new"]
  expect charges(tab, 5).filter(it => it.starts_with("August") or it.starts_with("September")) == [
    "August Field $1,733.39 $0.12 Reduced",
    "August Devices $0.00 $1,272.38 New",
    "September Field $1,048.56 $251.09 Shifted",
    "September Devices $0.00 $947.80 New",
  ]
}

test "a charge is avoided beside a smaller new one, and then nothing is said of shifted charges" {
  tab = open_with_a_cheaper_grouping()
  expect tab.texts(css(".outcomes")) == ["11 avoided, 1 new"]
  expect charges(tab, 5).filter(it => it.starts_with("July"))
    == ["July Field $2,263.80 $0.00 Avoided", "July Devices $0.00 $47.70 New"]
  expect tab.count(css("#charges .hint")) == 0
}

test "no filter changes either bill" {
  tab = open_example()
  move_line(tab, "Ada Moss", "field", "July")
  bills = tab.texts(css("#bills"))
  for choice in ["Sales", "Light", "March"] {
    tab.click(choice)
    expect tab.texts(css("#bills")) == bills
  }
}

test "playing the year changes neither bill, nor the saved moves, nor a preview" {
  tab = open_example()
  move_line(tab, "Ada Moss", "field", "July")
  tab.click("Select Dev Rao")
  money = css("#bills, .comparison, h1, .destination")
  (shown, saved) = (tab.texts(money), tab.stored(:local, "proposals"))
  tab.click("Leadership")
  tab.click("Play the year")
  while tab.is_visible("Pause") {
    expect tab.texts(money) == shown
    wait(1.5s)
  }

  expect tab.texts(money) == shown and tab.stored(:local, "proposals") == saved
}

test "a move that's made under a filter still replays every line and month" {
  tab = open_example()
  tab.click("Field service")
  tab.click("December")
  move_line(tab, "Cleo Park", "office", "June")
  expect totals(tab) == "$1,890.00 $1,673.00"
}
