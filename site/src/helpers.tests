import test_tabs { BrowserTab, css, open_tab, wait }

// Opens the five lines of customers/worked_example.stet, whose figures can be worked out by hand.
pub fn open_example() -> BrowserTab {
  tab = open_tab("/")
  tab.type("Customer", "Moss & Park (a worked example)")
  tab
}

// The search box waits for a pause in the typing.
pub fn search_lines(tab: BrowserTab, text: Str) {
  tab.type("Search lines", text)
  wait(1s)
}

pub fn destination(pool: Str) -> Text { css(".destination:has(.pool-{pool})") }

pub fn move_line(tab: BrowserTab, name: Str, pool: Str, month: Str) {
  tab.click("Select {name}")
  tab.type("Starting month", "{month} 1")
  tab.click(destination(pool))
}

pub fn plan_button(allowance: Str) -> Text { css(".destination", showing: "To {allowance}") }

pub fn change_plan(tab: BrowserTab, name: Str, allowance: Str, month: Str) {
  tab.click("Select {name}")
  tab.type("Starting month", "{month} 1")
  tab.click(plan_button(allowance))
}

pub fn proposed_total(tab: BrowserTab) -> Text { tab.texts(css(".proposed .sum .amount")).join("") }
