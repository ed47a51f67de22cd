// Steps and questions that the page's tests share.
import test_tabs { BrowserTab, css, open_tab, wait }

// The headline's buttons for the two searches.
pub const cheaper_grouping = css(".headline .find-grouping")
pub const cheaper_plans = css(".headline .find-plans")

pub fn pool_button(pool: Str) -> Text { css(".destination:has(.pool-{pool})") }

pub fn plan_button(allowance: Str) -> Text { css(".destination", showing: "To {allowance}") }

// One of each kind of control that adds moves. The first two need a line to be selected.
pub fn move_makers(plan: Str) -> List<Text> {
  [pool_button("devices"), plan_button(plan), cheaper_grouping, cheaper_plans]
}

pub fn choose_example(tab: BrowserTab) { tab.type("Customer", "Moss & Park (a worked example)") }

pub fn choose_kestrel(tab: BrowserTab) { tab.type("Customer", "Kestrel Wind Services (124 lines)") }

// Opens the five lines of customers/worked_example.stet, whose figures can be worked out by hand.
pub fn open_example() -> BrowserTab {
  tab = open_tab("/")
  choose_example(tab)
  tab
}

// The example with Cleo in Office from June, which takes its bill from $1,890 to $1,673.
pub fn open_with_a_move() -> BrowserTab {
  tab = open_example()
  move_line(tab, "Cleo Park", "office", "June")
  tab
}

// Kestrel, with the five moves that the search for a grouping finds.
pub fn open_with_a_cheaper_grouping() -> BrowserTab {
  tab = open_tab("/")
  tab.click(cheaper_grouping)
  tab
}

// The search box waits for a pause in the typing.
pub fn search_lines(tab: BrowserTab, text: Str) {
  tab.type("Search lines", text)
  wait(1s)
}

pub fn move_line(tab: BrowserTab, name: Str, pool: Str, month: Str) {
  tab.click("Select {name}")
  tab.type("Starting month", "{month} 1")
  tab.click(pool_button(pool))
}

pub fn change_plan(tab: BrowserTab, name: Str, allowance: Str, month: Str) {
  tab.click("Select {name}")
  tab.type("Starting month", "{month} 1")
  tab.click(plan_button(allowance))
}

pub fn listed_moves(tab: BrowserTab) -> List<Text> { tab.texts(css(".moves li")) }

pub fn proposed_total(tab: BrowserTab) -> Text { tab.texts(css(".proposed .sum .amount")).join("") }

// The total as billed, and then the proposed one if there is one.
pub fn totals(tab: BrowserTab) -> Text { tab.texts(css(".sum .amount")).join(" ") }
