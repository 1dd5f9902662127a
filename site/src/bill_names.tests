// Two bills whose middle days are in one month.
import test_tabs { BrowserTab, css }
import ./browsing { credit_asked, fill_bill, loose_ends, open_with, paste_bills }

with test_tabs

const mid_month: List<Text> = [
  "2026-01-15, 2026-02-15, 1000 A, 1300 A, 300, 30.00",
  "2026-02-15, 2026-03-15, 1300 A, 1600 A, 300, 30.00",
  "2026-03-15, 2026-04-15, 1600 A, 1700 E, 100, 10.00",
  "2026-04-15, 2026-05-15, 1700 E, 2200 A, 500, 130.00",
]

fn open_mid_month(lines: [Text]) -> BrowserTab {
  tab = open_with([], [], rate_from: "2026-03-01")
  paste_bills(tab, lines)
  tab
}

test "the letter and the loose ends add the dates of a bill that shares its month" {
  tab = open_mid_month(mid_month)
  expect credit_asked(tab) == "$78.40"
  expect tab.has_text(
    css(".letter"),
    "I could not check January 2026 and March 2026 (Feb 15 – Mar 15), ",
  )
  tab.click("Readings & bills")
  tab.click("Edit the bill for Mar 15 – Apr 15, 2026")
  tab.type("Opening read", "1605")
  tab.click("Save")
  expect loose_ends(tab)[0]
    .starts_with("March 2026 (Feb 15 – Mar 15) and March 2026 (Mar 15 – Apr 15) disagree")
  expect tab.texts(css("#loose-ends li:first-child button"))
    == ["Edit March 2026 (Feb 15 – Mar 15)", "Edit March 2026 (Mar 15 – Apr 15)"]
}

test "the chart's tips and the sums name it that way too, even if the other bill is settled" {
  tab = open_mid_month(mid_month)
  tab.type("Settled up to", "2026-03-15")
  tab.click("Fair total")
  expect tab.is_visible("April 2026: billed 500 kWh, used 296 kWh")
  tab.click("March 2026 (Mar 15 – Apr 15): billed 100 kWh, used 304 kWh")
  expect tab.attribute(css("dialog"), "aria-label") == "March 2026 (Mar 15 – Apr 15)"
}

test "so does the notice that a bill is saved" {
  tab = open_mid_month(mid_month[..2])
  tab.click("Add a bill")
  fill_bill(tab, "2026-04-15", "100", "10")
  tab.click("Save and add the next")
  expect tab.is_visible("The bill for March 2026 (Mar 15 – Apr 15) is saved.")
}
