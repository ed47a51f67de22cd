import test_tabs { css, wait }
import ../helpers { choose_kestrel, open_example, open_with_a_move }

with test_tabs

test "a department shows its own figures, and what happened elsewhere" {
  tab = open_example()
  tab.click("Field service")
  expect tab.texts(css(".showing p")) == ["Field service · Whole year"]
  expect tab.texts(css(".figures .value")) == ["144 GB", "150 GB", "0 GB", "14 GB", "$210.00"]
  expect tab.texts(css(".figures .rest"))[..2] == ["242 GB elsewhere", "117 GB elsewhere"]
  expect tab.texts(css(".figures .rest"))[2..]
    == ["107 GB elsewhere", "1 GB elsewhere", "$18.00 elsewhere"]
  expect tab.texts(css(".lane.pool-global .total"))
    == ["0 GB of 1 GB over", "0 GB of 21 GB expired"]
  expect tab.texts(css(".lane:not(.unused) h3")) == ["Field"]
  tab.click("Field service")
  expect tab.texts(css(".showing p")) == ["All lines · Whole year"]
  expect tab.count(css(".figures .rest")) == 0
}

test "a filter draws its lines' use over the pool, and moves no dry date" {
  tab = open_example()
  notes = tab.texts(css(".lane .note"))
  tab.click("Sales")
  expect tab.texts(css(".lane .note")) == notes

  // Ben's 2 GB of roaming in May isn't drawn from Office.
  points = tab.attribute(css(".lane.pool-office .cell:nth-child(5) polyline"), "points") else ""
  expect points.contains("15,0 16,-400 ") and points.ends_with("31,-4000")
}

test "a band's use is drawn in whichever pool its lines are in that month" {
  tab = open_with_a_move()
  tab.click("Extreme")
  expect ["field", "office", "global"].map(pool => tab.count(css(".lane.pool-{pool} polyline")))
    == [5, 7, 0]
}

test "each choice is counted within the other choices" {
  tab = open_example()
  expect tab.texts(css(".bands .used")) == ["20.5 GB", "96 GB", "0 GB", "150 GB"]
  expect tab.texts(css(".month.charged")) == ["Jul", "Aug", "Oct"]
  tab.click("Moderate")
  expect tab.texts(css(".month.charged")) == ["Oct"]
  tab.click("October")
  expect tab.texts(css(".departments .used")) == ["0 GB", "4 GB", "0 GB", "0 GB", "0 GB", "13 GB"]
  expect tab.texts(css(".departments .charge")).join("") == "$18.00"
  expect tab.texts(css(".bands .used")) == ["2 GB", "17 GB", "0 GB", "10 GB"]

  // Ben used 4 of those 17 GB.
  expect (tab.attribute(css("[aria-label=Sales] .track span"), "style") else "").contains("23.5%")
  tab.click("Clear filters")
  expect tab.texts(css(".figures .value"))[1] == "267 GB"
}

test "clicking a month in the chart opens it in every lane" {
  tab = open_example()
  tab.click(css(".lane.pool-field .cell:nth-child(7)"))
  expect tab.texts(css(".showing p")) == ["All lines · July"]
  expect tab.texts(css(".pool-field .open .note"))
    == ["2 GB rolled in + 12 GB granted", "Ran dry on Jul 23"]
  expect tab.texts(css(".pool-office .open .note"))
    == ["15 GB rolled in + 15 GB granted", "9 GB expired"]
  expect tab.texts(css(".lane.pool-field .total")) == ["6 GB over", "0 GB expired"]
}

test "playing steps through the months, and ends on the whole year" {
  tab = open_example()
  tab.click("Play the year")
  wait(100ms)
  expect tab.texts(css(".showing p")) == ["All lines · January"]
  wait(17s)
  expect tab.texts(css(".showing p")) == ["All lines · December"]
  wait(2s)
  expect tab.texts(css(".showing p")) == ["All lines · Whole year"]
    and tab.is_visible("Play the year")
}

test "playing stops when someone takes over" {
  (button, month) = each(("Pause", "February"), ("June", "June"), ("Clear filters", "Whole year"))
  tab = open_example()
  tab.click("Play the year")
  wait(2s)
  tab.click(button)
  wait(5s)
  expect tab.texts(css(".showing p")) == ["All lines · {month}"]
}

test "playing starts from the chosen month, and another customer starts with no filter" {
  tab = open_example()
  tab.click("Sales")
  tab.click("June")
  tab.click("Play the year")
  wait(2s)
  expect tab.texts(css(".showing p")) == ["Sales · July"]
  choose_kestrel(tab)
  wait(2s)
  expect tab.texts(css(".showing p")) == ["All lines · Whole year"]
}
