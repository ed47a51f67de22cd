import csv
import test_tabs { css }
import ../helpers { open_example, open_with_a_move }

with test_tabs

test "the ledger accounts for the whole year" {
  // Of the 266.5 GB that was used, 15 GB was overage and 2 GB was billed as roaming.
  tab = open_example()
  expect tab.texts(css(".equation strong")) == ["385,500", "249,500", "107,000", "29,000"]
  entries = tab.texts(css("#ledger .entry"))
  expect entries[..6].join(" ") == "Office 169,500 68,500 86,000 15,000 Dec: 15,000"
  expect entries[6..12].join(" ") == "Field 144,000 136,000 0 8,000 Dec: 8,000"
}

test "it stops at the chosen month, and a department doesn't change it" {
  tab = open_example()
  tab.click("February")
  tab.click("Sales")
  expect tab.texts(css(".equation strong")) == ["60,000", "36,000", "2,000", "22,000"]
}

test "it follows a move" {
  tab = open_with_a_move()
  tab.click(css(".month", text: "Jun"))
  expect tab.texts(css("#ledger .entry"))[6..12].join(" ")
    == "Field 60,000 50,000 0 10,000 May: 10,000"
}

test "the download has both groupings' statements" {
  tab = open_with_a_move()
  tab.click("Download the monthly statements")
  rows = csv.rows(tab.downloads()[0].text(), ',').map(row => row.join(" "))
  expect rows.size == 1 + 2 * 48
  expect rows[19] == "As billed Field July 2000 12000 14000 0 0 6000 0 38.00 2.00 0.00 90.00 130.00"
  expect rows[53]
    == "Proposed Office May 13500 15000 6000 7500 15000 0 2000 63.00 3.00 50.00 0.00 116.00"
  expect rows[67] == "Proposed Field July 10000 0 0 10000 0 0 0 0.00 0.00 0.00 0.00 0.00"
}
