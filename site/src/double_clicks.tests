// A double click on a control that changes the moves does what one click does.
import test_tabs { css, wait }
import ./helpers {
  listed_moves, move_line, move_makers, open_example, open_with_a_cheaper_grouping, plan_button,
}

with test_tabs

test "a double click removes just the move that was clicked, as one step of Undo" {
  set_time_limit(120s)
  tab = open_with_a_cheaper_grouping()
  tab.double_click("Remove move 1")
  expect listed_moves(tab).size == 4
  expect listed_moves(tab)[0] == "16 moderate-use Engineering lines to Devices, from January"
  expect tab.texts(css(".comparison .saving")) == ["Saves $5,252.57"]
  tab.click("Undo")
  expect listed_moves(tab).size == 5
  expect tab.texts(css(".comparison .saving")) == ["Saves $9,421.49"]
}

// The × is tried on the first, a middle and the last row, and on one of two equal moves.
test "a double click on any control that makes or removes moves does just what one click does" {
  set_time_limit(120s)
  tab = open_example()
  move_line(tab, "Dev Rao", "office", "January")
  move_line(tab, "Dev Rao", "field", "January")
  move_line(tab, "Dev Rao", "office", "January")
  move_line(tab, "Ada Moss", "global", "July")
  tab.click("Remove move 2")
  before = listed_moves(tab)
  removers = List.filled_by(before.size, at => "Remove move {at + 1}")
  for control in removers + ["Start over"] + move_makers("12 GB") {
    var results = List<List<Text>>()
    for is_double in [false, true] {
      if not tab.is_checked("Select Ben Okoro") { tab.click("Select Ben Okoro") }
      if is_double { tab.double_click(control) } else { tab.click(control) }
      results.push(listed_moves(tab))
      tab.click("Undo")
      expect listed_moves(tab) == before
    }

    expect results[0] != before and results[1] == results[0]
  }
}

// A move brings the bills to the top of the window, so the second click falls somewhere on them.
test "a double click on a plan's button doesn't start over, when that has come under the pointer" {
  set_time_limit(120s)
  tab = open_example()
  tab.resize(360, 800)
  move_line(tab, "Cleo Park", "office", "January")
  wait(1s)
  (button, spot) = (plan_button("12 GB"), tab.bounding_box("Start over"))
  tab.click("Select Ben Okoro")
  tab.hover(button)
  tab.scroll_by(button, 0.0, tab.bounding_box(button).y - spot.y)
  wait(1s)
  expect (tab.bounding_box(button).y - spot.y).abs() < 2.0
  tab.point_at(button, spot.x + 10.0 - tab.bounding_box(button).x, 10.0)
  tab.double_click(button)
  expect listed_moves(tab).size == 2
}

test "two separate clicks remove two moves" {
  set_time_limit(120s)
  tab = open_with_a_cheaper_grouping()
  tab.click("Remove move 1")
  wait(1s)
  tab.click("Remove move 1")
  expect listed_moves(tab).size == 3
  expect tab.texts(css(".comparison .saving")) == ["Saves $1,602.73"]
}

test "two presses of a key remove two moves, however quick" {
  set_time_limit(120s)
  key = each("enter", "space")
  tab = open_with_a_cheaper_grouping()
  tab.press_in("Remove move 1", key)
  tab.press(key)
  expect listed_moves(tab).size == 3
  expect tab.texts(css(".comparison .saving")) == ["Saves $1,602.73"]
}
