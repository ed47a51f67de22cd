import random
import test_tabs { BrowserTab, css, open_blank_tab, role, wait }
import ./helpers {
  cheaper_grouping, cheaper_plans, choose_example, choose_kestrel, listed_moves, move_line,
  move_makers, open_example, open_with_a_cheaper_grouping, open_with_a_move, proposed_total, totals,
}
import ./saved_moves { stored_moves }

with test_tabs

const unsaved = "Your changes couldn't be saved on this device."

fn unsaved_notices(tab: BrowserTab) -> Int { tab.screen().count(unsaved) }

test "each change that can't be saved brings the notice back, until a save works" {
  set_time_limit(120s)
  tab = open_example()
  tab.set_storage_full(true)
  tab.click(cheaper_grouping)
  expect proposed_total(tab) == "$1,668.00" and unsaved_notices(tab) == 1
  tab.click("Dismiss")
  expect unsaved_notices(tab) == 0
  tab.click(cheaper_plans)
  expect proposed_total(tab) == "$1,452.00" and unsaved_notices(tab) == 1
  tab.click("Dismiss")
  tab.click("Undo")
  expect unsaved_notices(tab) == 1
  tab.click("Redo")
  expect unsaved_notices(tab) == 1
  tab.set_storage_full(false)
  tab.click("Undo")
  expect unsaved_notices(tab) == 0
  tab.reload()
  choose_example(tab)
  expect proposed_total(tab) == "$1,668.00"
}

test "OK ends the notice of an unsaved change, and only a change to the moves brings it back" {
  set_time_limit(120s)
  tab = open_example()
  tab.set_storage_full(true)
  tab.click(cheaper_grouping)
  tab.click("OK")
  expect unsaved_notices(tab) == 0
  tab.click("Sales")
  tab.click("Chart as billed")
  tab.type("Arrange by", "Batch")
  expect unsaved_notices(tab) == 0
  tab.click("Start over")
  expect unsaved_notices(tab) == 1 and totals(tab) == "$1,890.00"
}

test "after any change, there's one notice if a reload would lose it, and otherwise none" {
  set_time_limit(300s)
  tab = open_with_a_move()
  controls = move_makers("12 GB") + ["Remove move 1", "Start over", "Undo", "Redo"]
  var rng = random.new(1), warned_again = Set<Text>()
  for _ in 0..100 {
    was_dismissed = unsaved_notices(tab) == 1 and rng.chance(0.7)
    if was_dismissed { tab.click("Dismiss") }
    tab.set_storage_full(rng.chance(0.85))
    if not tab.is_checked("Select Ben Okoro") { tab.click("Select Ben Okoro") }
    (shown, notices) = (listed_moves(tab), unsaved_notices(tab))
    offered = controls.filter(it => tab.is_visible(it) and tab.is_enabled(it))
    control = offered[rng.below(offered.size)]
    tab.click(control)
    wait(11s)  // A search that finds nothing has a toast of its own until then.
    changed = listed_moves(tab)
    wanted = if changed == shown { notices } else if changed == stored_moves(tab) { 0 } else { 1 }
    expect unsaved_notices(tab) == wanted
    if was_dismissed and wanted == 1 { warned_again.add(control) }
  }

  expect warned_again.size == controls.size
}

test "the notice of an unsaved change stays in sight, for either customer, and isn't printed" {
  set_time_limit(120s)
  tab = open_example()
  tab.set_storage_full(true)
  tab.click(cheaper_grouping)
  choose_kestrel(tab)
  wait(10m)
  for width in [320, 1024] {
    tab.resize(width, 800)
    button = tab.bounding_box("Dismiss")
    expect 0.0 < button.y < 800.0 - button.height and 0.0 < button.x < F64(width) - button.width
  }

  tab.set_printing(true)
  expect unsaved_notices(tab) == 0
  tab.set_printing(false)
  expect unsaved_notices(tab) == 1
}

const unreadable = "The saved moves couldn't be read, so the year is shown as billed."

fn alerts(tab: BrowserTab) -> List<Text> { tab.texts(role(:alert)).filter(it => it != "") }

test "a save that can't be read gets a notice, for either customer, until a move is made" {
  set_time_limit(120s)
  tab = open_with_a_cheaper_grouping()
  tab.store(:local, "proposals", "not moves")
  tab.reload()
  expect totals(tab) == "$43,547.87"
  expect alerts(tab) == [unreadable]
  choose_example(tab)
  expect alerts(tab) == [unreadable]
  move_line(tab, "Cleo Park", "office", "January")
  expect alerts(tab) == []
  expect tab.stored(:local, "proposals.unread") == "not moves"
  tab.reload()
  expect alerts(tab) == []
  choose_example(tab)
  expect proposed_total(tab) == "$1,668.00"
}

test "however a save is damaged, the page opens with its moves or says that it can't" {
  set_time_limit(120s)
  tab = open_with_a_cheaper_grouping()
  whole = tab.stored(:local, "proposals") else panic("the suggestion is saved")
  var damaged: List<Text> = [
    "",
    "null",
    "[]",
    `{"moves_by_customer":7}`,
    whole + whole,
    whole.replace(`"from":0`, `"from":12`),
    whole.replace(`"from":0`, `"from":"January"`),
    whole.replace("office", "lounge"),
    whole.replace("line_ids", "lines"),
  ]

  var rng = random.new(1)
  for _ in 0..4 { damaged.push(whole.first_bytes(rng.below(whole.size))) }

  // Each is the saved text, the number of moves that are shown, and whether there's a notice.
  var saves: List<(Text?, Int, Bool)> = [
    (none, 0, false),
    (whole, 5, false),
    (`{"moves_by_customer":{"kestrel":[]}}`, 0, false),
    (`{"moves_by_customer":{"stranger":[]},"extra":1}`, 0, false),
  ]
  for text in damaged { saves.push((text, 0, true)) }

  for (text, move_count, has_notice) in saves {
    tab.store(:local, "proposals", text, is_heard: false)
    tab.reload()
    expect listed_moves(tab).size == move_count
    expect alerts(tab) == if has_notice { [unreadable] } else { [] }
    expect tab.stored(:local, "proposals") == text
  }
}

fn open_on_a_damaged_save() -> BrowserTab {
  tab = open_blank_tab()
  tab.store(:local, "proposals", "not moves")
  tab.visit("/")
  choose_example(tab)
  expect alerts(tab) == [unreadable]
  tab
}

test "the notice of an unreadable save stays until it's dismissed, which leaves the saved text alone" {
  set_time_limit(120s)
  tab = open_on_a_damaged_save()
  tab.click("Sales")
  tab.click("Select Ben Okoro")
  tab.press("ctrl+z")
  wait(10m)
  expect alerts(tab) == [unreadable]
  tab.click("Dismiss")
  expect alerts(tab) == []
  choose_kestrel(tab)
  expect alerts(tab) == []
  expect tab.stored(:local, "proposals") == "not moves"
  tab.reload()
  expect alerts(tab) == [unreadable]
}

test "any move ends that notice, and Undo doesn't bring it back" {
  set_time_limit(120s)
  how = each("suggested", "not saved", "in another tab")
  tab = open_on_a_damaged_save()
  mover = if how == "in another tab" { open_example() } else { tab }
  if how == "not saved" { tab.set_storage_full(true) }
  if how == "suggested" {
    mover.click(cheaper_grouping)
  } else {
    move_line(mover, "Cleo Park", "office", "January")
  }

  expect proposed_total(tab) == "$1,668.00"
  expect not alerts(tab).has(unreadable)
  mover.click("Undo")
  expect totals(tab) == "$1,890.00"
  expect not alerts(tab).has(unreadable)
}

test "that notice stays if the saved text is only removed, or damaged again" {
  tab = open_on_a_damaged_save()
  for text in [some("still not moves"), none] {
    tab.store(:local, "proposals", text)
    expect alerts(tab) == [unreadable]
  }
}

test "there's no notice for a save that's damaged while its moves are still shown" {
  tab = open_example()
  move_line(tab, "Cleo Park", "office", "January")
  tab.store(:local, "proposals", "not moves")
  expect proposed_total(tab) == "$1,668.00"
  expect alerts(tab) == []
}

test "that notice is near the top however far the page has scrolled, and isn't printed" {
  set_time_limit(120s)
  tab = open_on_a_damaged_save()
  for width in [360, 820, 1024] {
    tab.resize(width, 800)
    tab.focus("Download the monthly statements")
    expect tab.bounding_box(css("h1")).y < 0.0
    expect 0.0 <= tab.bounding_box(css(".unreadable-save")).y < 80.0
    expect not tab.overflows_horizontally(css("html"))
  }

  tab.set_printing(true)
  expect not tab.is_visible(unreadable)
  tab.set_printing(false)
  expect tab.is_visible(unreadable)
}
