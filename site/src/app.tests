import test_tabs { css, open_blank_tab, open_tab }
import ./helpers {
  cheaper_grouping, cheaper_plans, listed_moves, open_example, open_with_a_cheaper_grouping,
  proposed_total, totals,
}

with test_tabs

test "the review in README.md runs as it's shown" {
  set_time_limit(120s)
  tab = open_example()
  expect totals(tab) == "$1,890.00" and tab.has_text(css("h1"), "$228.00 in overage")
  tab.click("Field service")
  expect tab.texts(css(".lane:not(.unused) .note")) == ["Jul 23", "Aug 22"]
  tab.click("Field service")
  tab.click(cheaper_grouping)
  expect proposed_total(tab) == "$1,668.00"
  tab.click(cheaper_plans)
  expect proposed_total(tab) == "$1,452.00"
  expect listed_moves(tab) == [
    "Cleo Park to Office, from January",
    "Ada Moss and Ben Okoro to the 3 GB plan, from January",
  ]
  tab.type("Arrange by", "Batch")
  expect tab.texts(css("#order h3"))
    == ["Batch 1: Office, 3 GB (2 rows)", "Batch 2: Office, 12 GB (1 row)"]
  tab.click("Download the change order")
  expect tab.downloads()[0].text().lines().size == 1 + 3
}

test "the tariff can be read, and put away" {
  tab = open_tab("/")
  tab.click("How pools work")
  expect tab.texts(css("dialog article:has(.pool-field) p")) == [
    "$2.00 a line each month",
    "Rolls over for 2 months",
    "Overage is $15.00/GB",
    "Roaming is $25.00/GB",
  ]
  expect tab.has_text(css("dialog"), "The 1 GB plan is only for the trackers")
  expect tab.has_text(css("dialog"), "has to save more than $25.00")
  tab.press("escape")
  expect tab.count(css("dialog")) == 0
}

test "the page fits the window, with the bills still side by side" {
  set_time_limit(120s)
  tab = open_tab("/")
  tab.resize(each(360, 820, 1024), 800)
  tab.click(cheaper_grouping)
  tab.click("Field service")
  expect not tab.overflows_horizontally(css("html"))
  expect tab.bounding_box(css(".billed")).y == tab.bounding_box(css(".proposed")).y
}

test "before any move, the page fits a phone, and what's in the empty bill stays inside it" {
  set_time_limit(120s)
  tab = open_blank_tab()
  tab.add_touch_screen()
  tab.visit("/")
  for width in [320, 360, 390, 820] {
    tab.resize(width, 800)
    expect not tab.overflows_horizontally(css("html"))
    blank = tab.bounding_box(css(".blank"))
    for part in tab.bounding_boxes(css(".blank > *, .blank button")) {
      expect blank.x <= part.x and part.x + part.width <= blank.x + blank.width
    }
  }
}

test "a printout has the charts, both bills and the ledger, at a page's width" {
  set_time_limit(120s)
  tab = open_with_a_cheaper_grouping()
  on_screen = [".top-bar", ".filters", "#lines", ".download"]
  expect on_screen.all(part => tab.is_visible(css(part)))
  tab.resize(720, 1000)
  tab.set_printing(true)
  for part in on_screen { expect not tab.is_visible(css(part)) }
  for part in [
    "h1", "#pools", "#waste", ".billed", ".proposed", ".moves", "#charges", "#order", "#ledger",
  ] {
    expect tab.is_visible(css(part))
  }

  expect not tab.overflows_horizontally(css("html"))
}

test "random use never makes it panic" {
  set_time_limit(120s)
  open_tab("/").run_random_steps(60)
}
