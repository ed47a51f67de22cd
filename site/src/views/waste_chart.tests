import test_tabs { css, wait }
import ../helpers { open_example }

with test_tabs

test "each month's expiry and overage are added up over the pools" {
  tab = open_example()
  expect tab.texts(css("#waste .expired .amount")).join(" ") == "2 10 9.5 10.5 12 12 12 12 9 9 9"
  expect tab.texts(css("#waste .overage .amount")) == ["6", "8", "1"]
  expect tab.is_visible("While these lines ran up 15 GB of overage, 33 GB expired in other pools.")
}

test "the chart follows the filters" {
  tab = open_example()
  tab.click("Field service")
  expect tab.texts(css("#waste .overage .amount")) == ["6 of 6", "8 of 8", "0 of 1"]
  expect tab.is_visible("While these lines ran up 14 GB of overage, 24 GB expired in other pools.")
  tab.click("August")
  expect tab.is_visible("While these lines ran up 8 GB of overage, 12 GB expired in other pools.")
  tab.click("October")
  expect tab.is_visible("These lines had no overage in this period.")
}

test "the bars above and below the line are drawn to one scale" {
  tab = open_example()
  tab.click("Leadership")
  wait(1s)

  // In July 12 GB expired, of which 3 GB was Dev's, and there was 6 GB of overage.
  heights = [".expired .bar", ".expired .part", ".overage .bar"].map(
    part => tab.bounding_box(css("#waste .column:nth-child(7) {part}")).height
  )
  expect heights[0] > 50.0
  expect (heights[0] / 4.0 - heights[1]).abs() < 1.0 and (heights[0] / 2.0 - heights[2]).abs() < 1.0
}
