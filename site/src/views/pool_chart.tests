import test_tabs { css }
import ../helpers { open_example, open_with_a_move }

with test_tabs

test "each lane says when its pool ran dry and how much expired" {
  tab = open_example()
  expect tab.texts(css(".lane.pool-field .note")) == ["Jul 23", "Aug 22"]
  expect tab.texts(css(".lane.pool-global .note")).join(" ") == "3 3 3 3 3 3 3 Oct 25"
  expect tab.texts(css(".lane.pool-office .note")).join(" ") == "2 7 6.5 7.5 9 9 9 9 9 9 9"
  expect tab.texts(css(".lane.pool-global .total")) == ["1 GB over", "21 GB expired"]
  expect tab.texts(css(".lane.pool-devices .total")) == ["0 GB over", "0 GB expired"]
}

test "a month's shapes follow its balance" {
  // Field starts July with 2 GB of rollover and 12 GB of its own, and loses 2 GB a day from the
  // 16th.
  tab = open_example()
  july = ".lane.pool-field .cell:nth-child(7)"
  rolled = tab.attribute(css("{july} polygon.rolled"), "points") else ""
  fresh = tab.attribute(css("{july} polygon.fresh"), "points") else ""
  overage = tab.attribute(css("{july} polygon.overage"), "points") else ""
  expect rolled.contains("15,-14000 16,-12000 17,-10000")
  expect fresh.contains("15,-12000 16,-12000 17,-10000")
  expect overage.contains("22,0 23,2000 24,4000 25,6000 26,6000")
  expect tab.attribute(css("{july} .dry-day"), "x1") == "22"
  expect tab.attribute(css("{july} svg"), "viewBox") == "0 -22000 31 30000"
}

test "what expires is drawn on top of what's kept" {
  tab = open_example()
  bar = css(".lane.pool-office .cell:nth-child(3) line.expired")
  expect tab.attribute(bar, "y1") == "-12000" and tab.attribute(bar, "y2") == "-19000"
}

test "a lane keeps its scale when the grouping is switched" {
  tab = open_with_a_move()
  january = css(".lane.pool-office .cell:first-child svg")
  proposed = tab.attribute(january, "viewBox")
  tab.click("Chart as billed")
  expect tab.attribute(january, "viewBox") == proposed
}

test "a month's tooltip gives its account" {
  tab = open_example()
  expect tab.attribute(css(".lane.pool-field .cell:nth-child(7)"), "data-tip")
    == "Field in July: 2 GB rolled in, 12 GB granted, 20 GB needed. "
      + "Ran dry on Jul 23, and went 6 GB over."
  expect tab.attribute(css(".lane.pool-office .cell:nth-child(2)"), "data-tip")
    == "Office in February: 7 GB rolled in, 12 GB granted, 5 GB needed. "
      + "2 GB expired, 12 GB rolled on."
}
