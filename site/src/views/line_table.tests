import random
import test_tabs { BrowserTab, css, open_tab, role }
import ../customers/worked_example { random_moves }
import ../helpers {
  change_plan, cheaper_plans, choose_example, listed_moves, move_line, open_example,
  open_with_a_move, pool_button, proposed_total, search_lines,
}
import ../rules/calendar { month_count, month_name }
import ../saved_moves { save_elsewhere }

with test_tabs

fn names(tab: BrowserTab) -> List<Text> { tab.texts(css("#lines .name")) }

test "each line has its own figures, with the largest overage first" {
  tab = open_example()
  expect names(tab) == ["Cleo Park", "Dev Rao", "Ada Moss", "Ben Okoro", "Eli Stone"]
  expect tab.texts(css("#lines .granted")) == ["144 GB", "72 GB", "72 GB", "72 GB", "25.5 GB"]
  expect tab.texts(css("#lines .used")) == ["150 GB", "46 GB", "12 GB", "50 GB", "8.5 GB"]
  expect tab.texts(css("#lines .charge")) == ["$210.00", "$18.00", "$0.00", "$0.00", "$0.00"]
  expect tab.texts(css("#lines .details"))[4] == "Finance · 3 GB plan · Apr 16 to Dec 31"

  // Cleo was over her plan in three months, and Dev in one.
  expect tab.count(css("#lines rect.beyond")) == 4
  expect tab.attribute(css("#lines svg[aria-label*='in 3 of'] .within[x='50']"), "height") == "60"
}

test "a column's heading sorts the lines, and a second click reverses them" {
  tab = open_example()
  heading = css("#lines th button", text: "Used")
  least_first: List<Text> = ["Eli Stone", "Ada Moss", "Dev Rao", "Ben Okoro", "Cleo Park"]
  tab.click(heading)
  expect names(tab) == least_first
  tab.click(heading)
  expect names(tab) == least_first.reversed()
}

test "the table follows the filters" {
  // Of the 9 GB that expired in July, Ada put in two fifths and Eli one fifth.
  tab = open_example()
  tab.click("Finance")
  tab.click("July")
  expect names(tab) == ["Ada Moss", "Eli Stone"]
  expect tab.texts(css("#lines .expired")) == ["3.6 GB", "1.8 GB"]
  tab.click("Extreme")
  expect tab.is_visible("No lines match these filters.")
}

test "a moved line is listed in the pool that it was in during the chosen month" {
  tab = open_with_a_move()
  tab.click("Field service")
  expect tab.texts(css("#lines tbody .pool-name")) == ["Office"]
  tab.click("April")
  expect tab.texts(css("#lines tbody .pool-name")) == ["Field"]
}

test "a row has its plan at the end of the period, and what it was billed on if that differs" {
  tab = open_example()
  change_plan(tab, "Cleo Park", "6 GB", "November")
  tab.click("Extreme")
  row = css("#lines :is(.details, .granted, .used)")
  expect tab.texts(row) == ["Field service · 6 GB plan (billed on 12 GB)", "132 GB", "150 GB"]
  expect tab.count(css("#lines rect.beyond")) == 5
  tab.click("October")
  expect tab.texts(row) == ["Field service · 12 GB plan", "12 GB", "10 GB"]
  tab.click("November")
  expect tab.texts(row) == ["Field service · 6 GB plan (billed on 12 GB)", "6 GB", "10 GB"]
  tab.click("Chart as billed")
  expect tab.texts(row) == ["Field service · 12 GB plan", "12 GB", "10 GB"]
}

test "a selected line that a filter hides isn't moved" {
  tab = open_example()
  tab.click("Select Cleo Park")
  tab.click("Select Ada Moss")
  tab.click("Finance")
  expect tab.is_visible("Move 1 line, starting")
  tab.click(pool_button("devices"))
  expect tab.texts(css(".lane.pool-field .note")) == ["Jul 23", "Aug 22"]
}

test "a selected line that the pool filter comes to hide leaves the selection" {
  tab = open_with_a_move()
  tab.click("Filter by Pool")
  tab.click("Office")
  tab.press("escape")
  expect names(tab).sorted() == ["Ada Moss", "Ben Okoro", "Cleo Park", "Eli Stone"]
  tab.click("Select all 4")
  tab.click("April")
  expect names(tab).sorted() == ["Ada Moss", "Ben Okoro", "Eli Stone"]
  expect tab.is_visible("Move 3 lines, starting")
}

test "a search starts the selection afresh, so it can't hide a selected line either" {
  tab = open_example()
  tab.click("Select Cleo Park")
  search_lines(tab, "finance")
  expect names(tab) == ["Ada Moss", "Eli Stone"]
  expect tab.is_visible("Move lines, starting") and tab.is_disabled(pool_button("devices"))
}

test "a selection doesn't carry over to another customer" {
  tab = open_tab("/")
  tab.click("Select all 124")
  choose_example(tab)
  expect tab.is_visible("Move lines, starting")
}

test "a filter that leaves fewer pages doesn't leave the table blank" {
  tab = open_tab("/")
  tab.click(css("#lines nav button", text: "13"))
  tab.click("Leadership")
  expect tab.count(css("#lines .name")) == 7
}

fn expect_counts(tab: BrowserTab, counts: [(Str, Int)]) {
  for (text, count) in counts {
    search_lines(tab, text)
    expect (text, tab.texts(css("#lines button.end"))) == (text, ["Select all {count}"])
  }
}

test "a number and GB find the lines on that plan, and other words narrow them" {
  set_time_limit(120s)
  tab = open_tab("/")
  expect_counts(tab, [("1 GB", 10), ("3 GB", 23), ("6 GB", 74), ("12 GB", 17)])
  expect_counts(tab, [("3gb", 23), ("2 GB", 0), ("sales 12 GB", 4)])

  // Tessa is in Sales, on 6 GB until Sep 12.
  expect not names(tab).has("Tessa Haddad")
  search_lines(tab, "sales 12")
  expect names(tab).has("Tessa Haddad")
  search_lines(tab, "tablet 12")
  expect names(tab) == ["Van tablet 12"]
}

test "a band, a plan and a pool's name narrow the lines together, and what's found can be priced" {
  tab = open_example()
  tab.click("Moderate")
  search_lines(tab, "6 GB")
  expect names(tab) == ["Dev Rao", "Ben Okoro"]
  search_lines(tab, "office 6gb")
  expect names(tab) == ["Ben Okoro"]
  tab.click("Select Ben Okoro")
  previews = tab.texts(css(".destination"))
  expect previews[1..4]
    == ["To Field Saves $198.00", "To Global Costs $28.00 more", "To Devices Saves $12.00"]
  expect previews[5] == "To 3 GB Saves $108.00"
}

test "a plan is still named when one of its words has come before" {
  set_time_limit(120s)
  tab = open_tab("/")
  expect_counts(tab, [("12 sales 12 GB", 4), ("gb 1 GB", 10), ("3 GB 6 GB", 0)])
}

test "a search goes by the plan that a row shows, and not the one that it was billed on" {
  set_time_limit(120s)
  tab = open_tab("/")
  tab.click(cheaper_plans)
  expect_counts(tab, [("6 GB", 17), ("3 GB", 72), ("12 GB", 26), ("1 GB", 9)])
  tab.click("Chart as billed")
  expect_counts(tab, [("6 GB", 74)])
}

// The plan that a row shows comes first in its details, as in "Sales · 3 GB plan (billed on 6 GB)".
fn names_on(tab: BrowserTab, gigabytes: Int) -> List<Text> {
  var found = List<Text>()
  details = tab.texts(css("#lines .details"))
  for at, name in names(tab) {
    if details[at].contains("· {gigabytes} GB plan") { found.push(name) }
  }

  found
}

// The cases come from one seed and share a tab, since opening a tab for each takes minutes in all.
test "a plan narrows any search to the rows that show it, however it's typed, after any moves" {
  set_time_limit(180s)
  tab = open_example()
  var rng = random.new(1), found_count = 0
  for others in ["", "", "", "", "finance", "office", "billed", "16", "o", "gb", "6 o", "1 3"] {
    save_elsewhere(tab, random_moves(6, edit rng))
    tab.click(css(".filters [aria-label={month_name(rng.below(month_count))}]"))
    tab.click(if rng.chance(0.25) { "Chart as billed" } else { "Chart proposed" })
    search_lines(tab, others)
    wanted = [1, 2, 3, 6, 12].map(gigabytes => (gigabytes, names_on(tab, gigabytes)))
    for (gigabytes, expected) in wanted {
      plan = "{gigabytes}" + [" GB", "GB", "gb", "  Gb", "\u{a0}gB", " GB)"][rng.below(6)]
      text = if rng.chance(0.5) { "{plan} {others}" } else { "{others} {plan}" }
      expect_counts(tab, [(text, expected.size)])
      expect (text, names(tab), tab.value("Search lines")) == (text, expected, text)
      found_count += expected.size
    }
  }

  expect found_count > 20
}

test "a selected line that a search for a plan comes to hide isn't moved" {
  set_time_limit(120s)
  tab = open_example()
  change_plan(tab, "Ada Moss", "3 GB", "June")
  search_lines(tab, "3 GB")
  tab.click("Select all 2")
  tab.click(each("Undo", "April", "Chart as billed"))
  expect names(tab) == ["Eli Stone"] and tab.is_visible("Move 1 line, starting")
  tab.click(pool_button("devices"))
  expect listed_moves(tab).last() == "Eli Stone to Devices, from June"
}

test "a search for another plan starts the selection afresh, and one for no plan can be cleared" {
  tab = open_example()
  search_lines(tab, "6 GB")
  tab.click("Select all 3")
  search_lines(tab, "2 GB")
  expect names(tab) == [] and tab.is_disabled(pool_button("devices"))
  tab.click(css("#lines button", text: "Clear filters"))
  expect names(tab).size == 5 and tab.value("Search lines") == ""
  expect tab.is_visible("Move lines, starting")
}

test "a line that joins later leaves its pool in its joining month, as the order says" {
  tab = open_example()
  move_line(tab, "Eli Stone", "field", "January")
  expect tab.texts(css("#lines .history")) == ["Left Office in Apr"]
  move_line(tab, "Eli Stone", "global", "March")
  expect tab.texts(css("#lines .history")) == ["Left Office in Apr"]
  expect proposed_total(tab) == "$1,940.00"
}

test "a line whose service has ended leaves no pool, though its row still names the new one" {
  set_time_limit(120s)
  tab = open_tab("/")
  search_lines(tab, "Bruno Novak")
  move_line(tab, "Bruno Novak", "field", "September")
  expect tab.is_visible("Nothing to order") and tab.texts(css("#lines .history")) == []
  expect tab.texts(css("#lines tbody .pool-name")) == ["Field"]
}

// The label of the only row's chart, the positions of its red months, and its Used.
fn use_against_plan(tab: BrowserTab) -> (Text, List<Int>, Text) {
  label = tab.attribute(css("#lines tbody svg[role=img]"), "aria-label") else panic("it's labeled")
  red = List
    .filled_by(month_count, month => month)
    .filter(month => tab.count(css("#lines .beyond[x='{month * 10}']")) == 1)
  (label, red, tab.texts(css("#lines .used")).join(""))
}

test "roaming counts against a line's plan only in the months when its pool covers it" {
  set_time_limit(120s)
  tab = open_tab("/")
  search_lines(tab, "Zoe Marsh")
  (label, red, _) = use_against_plan(tab)
  expect (label, red) == ("Over its plan in 0 of 12 months", [])

  // She drew 4,513 MB of her 12 GB in March.
  expect tab.attribute(css("#lines .within[x='20']"), "height") == "37.6"

  // He roams in June and October.
  search_lines(tab, "Darius Ueda")
  expect use_against_plan(tab) == ("Over its plan in 0 of 12 months", [], "126 GB")
  move_line(tab, "Darius Ueda", "global", "July")
  expect use_against_plan(tab) == ("Over its plan in 1 of 12 months", [9], "126 GB")
  tab.click("Chart as billed")
  expect use_against_plan(tab) == ("Over its plan in 0 of 12 months", [], "126 GB")
}
