import test_tabs { BrowserTab, css, open_tab, role }
import ../helpers {
  change_plan, cheaper_grouping, cheaper_plans, choose_example, choose_kestrel, move_line,
  open_example, open_with_a_cheaper_grouping, open_with_a_move, plan_button, pool_button,
  proposed_total, search_lines,
}

with test_tabs

fn count(tab: BrowserTab) -> Text { tab.texts(css("#order .count")).join("") }

fn shown(tab: BrowserTab) -> List<Text> { tab.texts(css("#order tbody tr")) }

fn page_size() -> Text { css("#order .paging select") }

fn names(tab: BrowserTab) -> List<Text> { tab.texts(css("#order .name")) }

fn headings(tab: BrowserTab) -> List<Text> { tab.texts(css("#order h3")) }

fn csv_lines(tab: BrowserTab) -> List<Text> {
  tab.click("Download the change order")
  file = tab.downloads().last() else panic("nothing was downloaded")
  file.text().lines().map(row => "{row}")
}

// The CSV's rows by month, below its heading.
fn downloaded(tab: BrowserTab) -> List<Text> {
  rows = csv_lines(tab)
  expect rows[0] == "Month,Line,Department,Old pool,New pool,Old plan,New plan"
  rows[1..]
}

fn open_with_both_searches() -> BrowserTab {
  tab = open_with_a_cheaper_grouping()
  expect count(tab) == "39 rows"
  tab.click(cheaper_plans)
  tab
}

test "the order comes after the two bills, once there's a proposal" {
  tab = open_example()
  expect tab.count(css("#order")) == 0
  change_plan(tab, "Ada Moss", "3 GB", "January")
  expect tab.count(css("#bills + #order")) == 1 and count(tab) == "1 row"
  expect downloaded(tab) == ["January,Ada Moss,Finance,Office,Office,6 GB,3 GB"]
}

test "it marks what each row changes, and has nothing for moves that cancel out" {
  set_time_limit(120s)
  tab = open_example()
  move_line(tab, "Cleo Park", "office", "January")
  expect shown(tab) == ["January Cleo Park Field service Field → Office Stays on 12 GB"]
  change_plan(tab, "Cleo Park", "6 GB", "January")
  change_plan(tab, "Cleo Park", "12 GB", "June")
  expect shown(tab) == [
    "January Cleo Park Field service Field → Office 12 GB → 6 GB",
    "June Cleo Park Field service Stays in Office 6 GB → 12 GB",
  ]
  expect tab.texts(css("#order .changed")) == ["Field → Office", "12 GB → 6 GB", "6 GB → 12 GB"]
  expect downloaded(tab) == [
    "January,Cleo Park,Field service,Field,Office,12 GB,6 GB",
    "June,Cleo Park,Field service,Office,Office,6 GB,12 GB",
  ]
  tab.click("Remove move 1")
  change_plan(tab, "Cleo Park", "12 GB", "January")
  expect count(tab) == "Nothing to order" and shown(tab) == []
}

test "a line that joins later has its row in its joining month" {
  tab = open_example()
  change_plan(tab, "Eli Stone", "6 GB", "January")
  expect proposed_total(tab) == "$1,966.50"
  expect shown(tab) == ["April Eli Stone Finance Stays in Office 3 GB → 6 GB"]
}

test "a change that starts after a line has left costs the same, and has no row" {
  set_time_limit(120s)
  tab = open_tab("/")
  search_lines(tab, "Wes Lindqvist")
  change_plan(tab, "Wes Lindqvist", "6 GB", "January")
  expect proposed_total(tab) == "$43,387.61"
  expect shown(tab) == ["May Wes Lindqvist Field service Stays in Field 3 GB → 6 GB"]
  tab.click("Undo")
  tab.click("Select Wes Lindqvist")
  tab.type("Starting month", "November 1")
  expect tab.texts(plan_button("6 GB")) == ["To 6 GB Costs the same"]
  tab.click(plan_button("6 GB"))
  expect count(tab) == "Nothing to order"
}

test "it's downloaded whole from any page, and no filter or reload changes it" {
  set_time_limit(120s)
  tab = open_with_both_searches()
  (first_page, whole) = (shown(tab), downloaded(tab))
  expect (count(tab), first_page.size, whole.size) == ("77 rows", 10, 77)
  expect whole.count(row => row.starts_with("January,")) == 67
  expect whole.last() == "October,Noor Iyer,Engineering,Office,Devices,6 GB,3 GB"
  for choice in ["Leadership", "Extreme", "March", "Chart as billed"] { tab.click(choice) }
  expect count(tab) == "77 rows" and shown(tab) == first_page
  tab.click(css("#order nav button", text: "8"))
  expect shown(tab).size == 7
  expect shown(tab).last() == "October Noor Iyer Engineering Office → Devices 6 GB → 3 GB"
  expect downloaded(tab) == whole
  tab.reload()
  expect proposed_total(tab) == "$30,248.08" and downloaded(tab) == whole
}

test "it's printed whole from any page, and an order that gets shorter isn't left blank" {
  set_time_limit(120s)
  tab = open_with_both_searches()
  tab.click(css("#order nav button", text: "8"))
  controls = [css("#order nav"), page_size(), css("#order .arrange"), css("#order button.end")]
  expect controls.all(it => tab.is_visible(it))
  tab.set_printing(true)
  expect shown(tab).size == 77 and not controls.any(it => tab.is_visible(it))
  tab.set_printing(false)
  tab.click("Undo")
  expect shown(tab).size == 9
}

test "the search for plans alone orders a row for each of its lines" {
  set_time_limit(120s)
  tab = open_tab("/")
  tab.click(cheaper_plans)
  expect count(tab) == "69 rows"
}

test "on a phone, every column of the order is in sight" {
  set_time_limit(240s)
  tab = open_with_both_searches()
  tab.type("Arrange by", each("Month", "Batch"))
  for page in ["1", "8"] {
    tab.click(css("#order nav button", text: page))
    for width in [320, 360, 390] {
      tab.resize(width, 800)
      panel = tab.bounding_box(css("#order"))
      for cell in tab.bounding_boxes(css("#order :is(td, .row > *)")) {
        expect cell.x + cell.width <= panel.x + panel.width
      }
    }
  }
}

test "by batch, rows come under numbered headings, and the CSV starts with the number" {
  set_time_limit(120s)
  tab = open_example()
  tab.click(cheaper_grouping)
  tab.click(cheaper_plans)
  expect count(tab) == "3 rows" and headings(tab) == []
  tab.type("Arrange by", "Batch")
  expect count(tab) == "3 rows in 2 batches" and proposed_total(tab) == "$1,452.00"
  expect shown(tab) == [
    "Batch 1: Office, 3 GB (2 rows)",
    "January Ada Moss Finance Stays in Office 6 GB → 3 GB",
    "January Ben Okoro Sales Stays in Office 6 GB → 3 GB",
    "Batch 2: Office, 12 GB (1 row)",
    "January Cleo Park Field service Field → Office Stays on 12 GB",
  ]
  expect csv_lines(tab) == [
    "Batch,Month,Line,Department,Old pool,New pool,Old plan,New plan",
    "1,January,Ada Moss,Finance,Office,Office,6 GB,3 GB",
    "1,January,Ben Okoro,Sales,Office,Office,6 GB,3 GB",
    "2,January,Cleo Park,Field service,Field,Office,12 GB,12 GB",
  ]
}

test "a batch gathers rows from any month, and choosing it is no step of Undo" {
  set_time_limit(120s)
  tab = open_example()
  move_line(tab, "Ben Okoro", "field", "March")
  move_line(tab, "Ada Moss", "field", "September")
  move_line(tab, "Dev Rao", "office", "June")
  expect names(tab) == ["Ben Okoro", "Dev Rao", "Ada Moss"] and proposed_total(tab) == "$1,900.00"
  tab.type("Arrange by", "Batch")
  expect names(tab) == ["Ben Okoro", "Ada Moss", "Dev Rao"] and proposed_total(tab) == "$1,900.00"
  expect headings(tab) == ["Batch 1: Field, 6 GB (2 rows)", "Batch 2: Office, 6 GB (1 row)"]
  tab.click("Undo")
  expect count(tab) == "2 rows in 1 batch" and names(tab) == ["Ben Okoro", "Ada Moss"]
}

test "the batches follow the moves" {
  set_time_limit(120s)
  tab = open_example()
  tab.click("Select Eli Stone")
  move_line(tab, "Ada Moss", "field", "January")
  tab.type("Arrange by", "Batch")
  expect shown(tab) == [
    "Batch 1: Field, 6 GB (1 row)",
    "January Ada Moss Finance Office → Field Stays on 6 GB",
    "Batch 2: Field, 3 GB (1 row)",
    "April Eli Stone Finance Office → Field Stays on 3 GB",
  ]
  change_plan(tab, "Ada Moss", "3 GB", "January")
  expect headings(tab) == ["Batch 1: Field, 3 GB (2 rows)"] and proposed_total(tab) == "$1,592.50"
}

test "the choice outlasts an empty order and an empty proposal, but not a change of customer" {
  set_time_limit(120s)
  tab = open_example()
  move_line(tab, "Ada Moss", "field", "January")
  expect tab.is_visible("Arrange by")
  tab.type("Arrange by", "Batch")
  move_line(tab, "Ada Moss", "office", "January")
  expect count(tab) == "Nothing to order" and not tab.is_visible("Arrange by")
  tab.click("Undo")
  expect count(tab) == "1 row in 1 batch"
  tab.click("Undo")
  expect tab.count(css("#order")) == 0
  tab.click("Redo")
  expect count(tab) == "1 row in 1 batch" and tab.value("Arrange by") == "batch"
  choose_kestrel(tab)
  choose_example(tab)
  expect count(tab) == "1 row" and tab.value("Arrange by") == "month"
}

test "a pool and plan have a second batch if a line's months need it, and a note says why" {
  set_time_limit(120s)
  tab = open_example()
  move_line(tab, "Dev Rao", "office", "January")
  move_line(tab, "Ada Moss", "field", "January")
  tab.type("Arrange by", "Batch")
  note = css("#order .sequence-note")
  expect count(tab) == "2 rows in 2 batches" and not tab.is_visible(note)
  move_line(tab, "Ada Moss", "office", "June")
  expect proposed_total(tab) == "$1,821.00" and tab.is_visible(note)
  expect tab.texts(note) == [
    "Enter the batches in order. A line has more than one row, and the last change entered wins. "
      + "A pool and plan come up again where a line's later change has to follow its earlier one.",
  ]
  expect headings(tab) == [
    "Batch 1: Office, 6 GB (1 row)",
    "Batch 2: Field, 6 GB (1 row)",
    "Batch 3: Office, 6 GB (1 row)",
  ]
  expect csv_lines(tab)[1..] == [
    "1,January,Dev Rao,Leadership,Global,Office,6 GB,6 GB",
    "2,January,Ada Moss,Finance,Office,Field,6 GB,6 GB",
    "3,June,Ada Moss,Finance,Field,Office,6 GB,6 GB",
  ]
  tab.set_printing(true)
  expect tab.is_visible(note)
  tab.set_printing(false)
  tab.type("Arrange by", "Month")
  expect not tab.is_visible(note)
}

fn says_to_keep_the_order(tab: BrowserTab) -> Bool {
  tab.has_text(css("#order"), "Enter the batches in order")
}

test "a line with two rows has the batches entered in order, though no pool and plan repeat" {
  set_time_limit(120s)
  tab = open_example()
  move_line(tab, "Ada Moss", "field", "January")
  move_line(tab, "Ada Moss", "global", "June")
  tab.type("Arrange by", "Batch")
  expect count(tab) == "2 rows in 2 batches" and proposed_total(tab) == "$1,723.00"
  expect tab.texts(css("#order .sequence-note")) == [
    "Enter the batches in order. A line has more than one row, and the last change entered wins.",
  ]
  tab.set_printing(true)
  expect says_to_keep_the_order(tab)
  tab.set_printing(false)
  tab.type("Arrange by", "Month")
  expect not says_to_keep_the_order(tab)
}

test "batches of different lines have no note" {
  tab = open_example()
  move_line(tab, "Ada Moss", "field", "January")
  move_line(tab, "Ben Okoro", "global", "June")
  tab.type("Arrange by", "Batch")
  expect count(tab) == "2 rows in 2 batches" and proposed_total(tab) == "$1,730.00"
  expect not says_to_keep_the_order(tab)
}

test "a batch that starts a page has its heading there alone" {
  set_time_limit(120s)
  tab = open_example()
  for (month, button) in [
    ("May", plan_button("12 GB")),
    ("May", pool_button("devices")),
    ("June", pool_button("field")),
    ("July", pool_button("global")),
  ] {
    tab.click("Select all 5")
    tab.type("Starting month", "{month} 1")
    tab.click(button)
  }

  tab.type("Arrange by", "Batch")
  expect headings(tab) == ["Batch 1: Devices, 12 GB (5 rows)", "Batch 2: Field, 12 GB (5 rows)"]
  tab.click(css("#order nav button", text: "2"))
  expect headings(tab) == ["Batch 3: Global, 12 GB (5 rows)"] and shown(tab).size == 6
}

const nine_batches: List<Text> = [
  "Batch 1: Office, 3 GB (33 rows)",
  "Batch 2: Office, 12 GB (5 rows)",
  "Batch 3: Field, 3 GB (5 rows)",
  "Batch 4: Global, 3 GB (1 row)",
  "Batch 5: Global, 6 GB (1 row)",
  "Batch 6: Global, 12 GB (4 rows)",
  "Batch 7: Devices, 3 GB (6 rows)",
  "Batch 8: Devices, 6 GB (21 rows)",
  "Batch 9: Devices, 12 GB (1 row)",
]

test "the pages, the printout and the download have the batches in one sequence" {
  set_time_limit(180s)
  tab = open_with_both_searches()
  by_month = downloaded(tab)
  tab.type("Arrange by", "Batch")
  for choice in ["Leadership", "Extreme", "March"] { tab.click(choice) }
  expect count(tab) == "77 rows in 9 batches"

  // These are the first and last batch on each page.
  spans = [(1, 1), (1, 1), (1, 1), (1, 3), (3, 7), (7, 8), (8, 8), (8, 9)]
  var paged = List<Text>()
  for at, (first, last) in spans {
    tab.click(css("#order nav button", text: "{at + 1}"))
    expect headings(tab) == nine_batches[first - 1..last]
    expect shown(tab)[0] == nine_batches[first - 1] and names(tab).size == min(10, 77 - paged.size)
    paged.append(names(tab))
  }

  expect paged[10] == "Hiro Okafor"
  rows = csv_lines(tab)[1..]
  expect rows.last() == "9,January,Callum Quigley,Field service,Field,Devices,12 GB,12 GB"
  expect rows.map(row => "{row.split(',').list()[2]}") == paged
  expect rows.map(row => "{row.cut(',').1 else ""}").sorted() == by_month.sorted()
  tab.set_printing(true)
  expect names(tab) == paged and headings(tab) == nine_batches and shown(tab).size == 77 + 9
}

test "a change of arrangement goes back to the first page, and a reload back to months" {
  set_time_limit(120s)
  tab = open_with_both_searches()
  (first_page, by_month) = (shown(tab), downloaded(tab))
  tab.click(css("#order nav button", text: "3"))
  tab.type("Arrange by", "Batch")
  expect tab.texts(css("#order nav [aria-current]")) == ["1"]
  tab.click(css("#order nav button", text: "8"))
  tab.type("Arrange by", "Month")
  expect count(tab) == "77 rows" and shown(tab) == first_page and downloaded(tab) == by_month
  tab.type(page_size(), "25")
  tab.type("Arrange by", "Batch")
  expect names(tab).size == 25
  tab.reload()
  expect count(tab) == "77 rows" and shown(tab) == first_page
  expect proposed_total(tab) == "$30,248.08"
}

test "one batch can end later in the year than the next begins" {
  set_time_limit(120s)
  tab = open_tab("/")
  tab.click(cheaper_plans)
  tab.type("Arrange by", "Batch")
  expect count(tab) == "69 rows in 4 batches"
  tab.click(css("#order nav button", text: "7"))
  expect headings(tab) == [
    "Batch 2: Field, 12 GB (10 rows)",
    "Batch 3: Global, 12 GB (1 row)",
    "Batch 4: Devices, 12 GB (1 row)",
  ]
  tab.click(css("#order nav button", text: "6"))
  page = shown(tab)
  expect page[0] == "Batch 1: Office, 3 GB (57 rows)" and page[7].starts_with("October Noor Iyer")
  expect page[8] == "Batch 2: Field, 12 GB (10 rows)"
  expect page[9].starts_with("January Bruno Delacroix")
}

test "a change of plan and a later move are two batches, and only the move leaves a pool" {
  set_time_limit(120s)
  tab = open_example()
  change_plan(tab, "Ben Okoro", "3 GB", "March")
  expect proposed_total(tab) == "$1,800.00" and tab.texts(css("#lines .history")) == []
  move_line(tab, "Ben Okoro", "global", "May")
  expect proposed_total(tab) == "$1,796.00"

  // Ben is the only line in Sales.
  tab.click("Sales")
  expect tab.texts(css("#lines .history")) == ["Left Office in May"]
  expect tab.attribute(css("#lines tbody svg[role=img]"), "aria-label")
    == "Over its plan in 10 of 12 months"
  tab.type("Arrange by", "Batch")
  expect count(tab) == "2 rows in 2 batches" and says_to_keep_the_order(tab)
  expect headings(tab) == ["Batch 1: Office, 3 GB (1 row)", "Batch 2: Global, 3 GB (1 row)"]
}

test "both downloads are named for the customer" {
  tab = open_with_a_move()
  move_line(tab, "Cleo Park", "field", "September")
  tab.click("Download the change order")
  tab.click("Download the monthly statements")
  expect tab.downloads().map(file => file.name)
    == ["worked_example-change-order.csv", "worked_example-statements.csv"]
}
