import test_tabs { BrowserTab, css, open_tab, wait }
import ../helpers { change_plan, move_line, open_example, plan_button, proposed_total }

with test_tabs

fn count(tab: BrowserTab) -> Text { tab.texts(css("#order .count")).join("") }

fn shown(tab: BrowserTab) -> List<Text> { tab.texts(css("#order tbody tr")) }

// The CSV's rows, below its heading.
fn downloaded(tab: BrowserTab) -> List<Text> {
  tab.click("Download the change order")
  file = tab.downloads().last() else panic("nothing was downloaded")
  rows = file.text().lines().map(row => "{row}")
  expect rows[0] == "Month,Line,Department,Old pool,New pool,Old plan,New plan"
  rows[1..]
}

fn open_with_both_searches() -> BrowserTab {
  tab = open_tab("/")
  tab.click(css(".headline .find-grouping"))
  expect count(tab) == "39 rows"
  tab.click(css(".headline .find-plans"))
  tab
}

test "the order comes after the two bills, once there's a proposal" {
  tab = open_example()
  expect tab.count(css("#order")) == 0
  change_plan(tab, "Ada Moss", "3 GB", "January")
  expect tab.count(css("#bills + #order")) == 1 and count(tab) == "1 row"
  expect downloaded(tab) == ["January,Ada Moss,Finance,Office,Office,6 GB,3 GB"]
}

test "it marks what each row changes, and has nothing for moves that cancel out" {
  set_time_limit(120s)
  tab = open_example()
  move_line(tab, "Cleo Park", "office", "January")
  expect shown(tab) == ["January Cleo Park Field service Field → Office Stays on 12 GB"]
  change_plan(tab, "Cleo Park", "6 GB", "January")
  change_plan(tab, "Cleo Park", "12 GB", "June")
  expect shown(tab) == [
    "January Cleo Park Field service Field → Office 12 GB → 6 GB",
    "June Cleo Park Field service Stays in Office 6 GB → 12 GB",
  ]
  expect tab.texts(css("#order .changed")) == ["Field → Office", "12 GB → 6 GB", "6 GB → 12 GB"]
  expect downloaded(tab) == [
    "January,Cleo Park,Field service,Field,Office,12 GB,6 GB",
    "June,Cleo Park,Field service,Office,Office,6 GB,12 GB",
  ]
  tab.click("Remove move 1")
  change_plan(tab, "Cleo Park", "12 GB", "January")
  expect count(tab) == "Nothing to order" and shown(tab) == []
}

test "a line that joins later has its row in its joining month" {
  tab = open_example()
  change_plan(tab, "Eli Stone", "6 GB", "January")
  expect proposed_total(tab) == "$1,966.50"
  expect shown(tab) == ["April Eli Stone Finance Stays in Office 3 GB → 6 GB"]
}

test "a change that starts after a line has left costs the same, and has no row" {
  set_time_limit(120s)
  tab = open_tab("/")
  tab.type("Search lines", "Wes Lindqvist")
  wait(1s)
  change_plan(tab, "Wes Lindqvist", "6 GB", "January")
  expect proposed_total(tab) == "$43,387.61"
  expect shown(tab) == ["May Wes Lindqvist Field service Stays in Field 3 GB → 6 GB"]
  tab.click("Undo")
  tab.click("Select Wes Lindqvist")
  tab.type("Starting month", "November 1")
  expect tab.texts(plan_button("6 GB")) == ["To 6 GB Costs the same"]
  tab.click(plan_button("6 GB"))
  expect count(tab) == "Nothing to order"
}

test "it's downloaded whole from any page, and no filter or reload changes it" {
  set_time_limit(120s)
  tab = open_with_both_searches()
  (first_page, whole) = (shown(tab), downloaded(tab))
  expect (count(tab), first_page.size, whole.size) == ("77 rows", 10, 77)
  expect whole.count(row => row.starts_with("January,")) == 67
  expect whole.last() == "October,Noor Iyer,Engineering,Office,Devices,6 GB,3 GB"
  for choice in ["Leadership", "Extreme", "March", "Chart as billed"] { tab.click(choice) }
  expect count(tab) == "77 rows" and shown(tab) == first_page
  tab.click(css("#order nav button", text: "8"))
  expect shown(tab).size == 7
  expect shown(tab).last() == "October Noor Iyer Engineering Office → Devices 6 GB → 3 GB"
  expect downloaded(tab) == whole
  tab.reload()
  expect proposed_total(tab) == "$30,248.08" and downloaded(tab) == whole
}

test "it's printed whole from any page, and an order that gets shorter isn't left blank" {
  set_time_limit(120s)
  tab = open_with_both_searches()
  tab.click(css("#order nav button", text: "8"))
  controls = [css("#order nav"), css("#order select"), css("#order button.end")]
  expect controls.all(it => tab.is_visible(it))
  tab.set_printing(true)
  expect shown(tab).size == 77 and not controls.any(it => tab.is_visible(it))
  tab.set_printing(false)
  tab.click("Undo")
  expect shown(tab).size == 9
}

test "the search for plans alone orders a row for each of its lines" {
  set_time_limit(120s)
  tab = open_tab("/")
  tab.click(css(".headline .find-plans"))
  expect count(tab) == "69 rows"
}

test "on a phone, every column of the order is in sight" {
  set_time_limit(120s)
  tab = open_with_both_searches()
  for page in ["1", "8"] {
    tab.click(css("#order nav button", text: page))
    for width in [320, 360, 390] {
      tab.resize(width, 800)
      panel = tab.bounding_box(css("#order"))
      for cell in tab.bounding_boxes(css("#order td")) {
        expect cell.x + cell.width <= panel.x + panel.width
      }
    }
  }
}
