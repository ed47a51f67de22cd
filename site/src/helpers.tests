import test_tabs { BrowserTab, open_tab }

// Opens the five lines of customers/worked_example.stet, whose figures can be worked out by hand.
pub fn open_example() -> BrowserTab {
  tab = open_tab("/")
  tab.type("Customer", "Moss & Park (a worked example)")
  tab
}
