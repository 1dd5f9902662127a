// A catch-up bill and its estimates, when a rate or a bill for some of their days is missing.
import csv
import test_tabs { BrowserTab, css }
import ./browsing {
  cells, delete, expect_no_total_or_letter, headline, left_together, loose_end_buttons, loose_ends,
  open_records, open_with, opening, totals,
}
import ./rules/bills { Bill }
import ./rules/helpers { bill, reading }

with test_tabs

const january = bill("2026-01-01", "2026-01-31", 100, 10)
const february = bill("2026-01-31", "2026-03-02", 100, 10)
const catch_up = Bill { ..bill("2026-03-02", "2026-04-01", 700, 230), is_estimated: false }

// The meter shows 300 kWh a month.
fn open_quarter(bills: [Bill], rate_from: Str) -> BrowserTab {
  open_with(bills, [reading("2026-01-01", 1000), reading("2026-04-01", 1900)], rate_from: rate_from)
}

fn example_without_first_rate() -> BrowserTab {
  tab = open_records()
  tab.click("Rates")
  delete(tab, "Edit the rate from Jul 1, 2025")
  tab.click("Fair total")
  tab
}

fn example_without_bill(period: Str) -> BrowserTab {
  tab = open_records()
  delete(tab, "Edit the bill for {period}")
  tab.click("Fair total")
  tab
}

const no_gaps = "Each bill should start on the date that the last one ends."

fn expect_whole_quarter_corrected(tab: BrowserTab) {
  expect headline(tab) == "You were overcharged $160.00"
  expect totals(tab) == ["$250.00", "for 900 kWh", "$90.00", "for 900 kWh"]
}

const after_the_catch_up: List<Text> = ["−$15.50", "−$17.22", "−$10.62"]

test "a complete run is corrected" {
  expect_whole_quarter_corrected(open_quarter([january, february, catch_up], "2026-01-01"))
}

test "a catch-up isn't corrected while its estimates have no rate" {
  tab = open_quarter([january, february, catch_up], "2026-03-02")
  expect_no_total_or_letter(tab, [
    "No rate is in force on Jan 1, 2026. January 2026 to March 2026 are {left_together}",
  ])
  tab.click("Add an earlier rate")
  expect tab.value("In force from") == "2026-01-01"
  tab.click("Save")
  expect_whole_quarter_corrected(tab)
}

test "a catch-up isn't corrected while one of its estimates is missing" {
  tab = open_quarter([january, catch_up], "2026-01-01")
  expect_no_total_or_letter(tab, [
    "No bill covers Jan 31 – Mar 2, 2026. January 2026 to March 2026 are {left_together} {no_gaps}",
  ])
  tab.click("Add the missing bill")
  expect (tab.value("Start date"), tab.value("End date")) == ("2026-01-31", "2026-03-02")
  tab.type("Kind of bill", "Estimated")
  tab.type("Use billed (kWh)", "100")
  tab.type("Amount charged", "10")
  tab.click("Save")
  expect_whole_quarter_corrected(tab)
}

test "what a run lacks is offered even before there are readings to go on" {
  tab = open_quarter([january, catch_up], "2026-03-02")
  tab.click("Readings & bills")
  tab.click("Trust 1,900 on Apr 1, 2026")
  tab.click("Fair total")
  expect loose_end_buttons(tab) == ["Add an earlier rate", "Add the missing bill"]
}

test "an actual bill that follows a gap is a run by itself, and the bill before it is corrected" {
  tab = open_quarter([Bill { ..january, is_estimated: false }, catch_up], "2026-01-01")
  expect cells(tab, "months", 7) == ["+$20.00", "$0.00"]
  expect loose_ends(tab)[0]
    == "No bill covers Jan 31 – Mar 2, 2026. March 2026 is {left_together} {no_gaps}"
}

test "without the example's first rate, only the bills after its catch-up are corrected" {
  tab = example_without_first_rate()
  expect headline(tab) == "You were overcharged $43.34"
  expect totals(tab) == ["$1,530.72", "for 7,697 kWh", "$1,487.38", "for 7,429 kWh"]
  expect loose_ends(tab)
    == ["No rate is in force on Oct 6, 2025. October 2025 to June 2026 are {left_together}"]
  expect cells(tab, "months", 7) == List<Text>.filled(9, "$0.00") + after_the_catch_up
}

test "a bill that's missing from the middle of a run leaves all of the run as sent" {
  tab = example_without_bill("Dec 5, 2025 – Jan 6, 2026")
  expect headline(tab) == "You were overcharged $43.34"
  expect totals(tab) == ["$1,464.30", "for 7,267 kWh", "$1,420.96", "for 6,999 kWh"]
  expect cells(tab, "months", 7) == List<Text>.filled(8, "$0.00") + after_the_catch_up
  expect cells(tab, "months", 4)[7] == "465"
  expect loose_ends(tab)[0].contains("November 2025 to June 2026 are left as sent")
}

test "a run starts where the last actual bill ended, so its first estimate is missed too" {
  tab = example_without_bill("Nov 5 – Dec 5, 2025")
  expect headline(tab) == "You were overcharged $43.34"
  expect totals(tab)[2..] == ["$1,423.93", "for 7,024 kWh"]
}

test "a bill that's missing after the last actual one holds nothing back" {
  tab = example_without_bill("Aug 5 – Sep 4, 2026")
  expect headline(tab) == "You were overcharged $314.69"
  expect totals(tab)[2..] == ["$1,124.28", "for 6,998 kWh"]
  expect loose_ends(tab)
    == ["No bill covers Aug 5 – Sep 4, 2026, so that use isn't counted. {no_gaps}"]
}

test "the letter states the use that its total pays for, and its table the use that was measured" {
  tab = example_without_bill("Dec 5, 2025 – Jan 6, 2026")
  expect opening(tab)[1].contains(
    "the total is $1,420.96 for 6,999 kWh. Please credit my account with the difference of $43.34,"
  )
  expect tab.texts(css("#letter-months tfoot td"))
    == ["Total", "7,267", "6,519", "$1,464.30", "$1,420.96", "−$43.34"]
}

test "an estimate that's in no run, and is left for want of a rate, counts its billed use too" {
  tab = open_quarter([january, february], "2026-01-31")
  expect totals(tab) == ["$20.00", "for 200 kWh", "$40.00", "for 400 kWh"]
  expect cells(tab, "months", 4) == ["300", "300"]
  expect loose_ends(tab) == ["No rate is in force on Jan 1, 2026. January 2026 is left as sent."]
}

// Why each bill has its charge, which the page and the spreadsheet have to agree on.
fn bases(tab: BrowserTab) -> List<Text> {
  shown = cells(tab, "months", 2)
  tab.click("Letter")
  tab.click("Download a spreadsheet")
  expect csv.rows(tab.downloads()[0].text(), ',')[1..].map(row => row[8]) == shown
  shown
}

const all_measured = List<Text>.filled(3, "Readings")

const were_left = ", and have left your charges as they are. "
  + "An actual bill and the estimates before it can only be corrected together, but "

test "the page, the spreadsheet and the letter say which bills were left for a missing rate" {
  tab = example_without_first_rate()
  expect bases(tab)
    == List<Text>.filled(8, "Left as billed: no rate")
      + ["Left as billed: no rate for earlier days"]
      + all_measured
  expect tab.texts(css(".letter .note"))[1..] == [
    "I could not check October 2025, November 2025, December 2025, January 2026, February 2026, "
      + "March 2026, April 2026, May 2026, and June 2026{were_left}I have no rate for some of the days.",
  ]
}

test "the page, the spreadsheet and the letter say which bills were left for a missing bill" {
  tab = example_without_bill("Dec 5, 2025 – Jan 6, 2026")
  expect bases(tab)
    == all_measured[..1] + List<Text>.filled(7, "Left as billed: a bill is missing") + all_measured
  expect tab.texts(css(".letter .note"))[1..] == [
    "I could not check November 2025, January 2026, February 2026, March 2026, April 2026, "
      + "May 2026, and June 2026{were_left}a bill is missing.",
    "For the charges that I left, the total counts the use that you billed, and not the Used column.",
  ]
}

test "a run that lacks both a rate and a bill gives both reasons, and other runs give their own" {
  tab = example_without_first_rate()
  tab.click("Readings & bills")
  delete(tab, "Edit the bill for Dec 5, 2025 – Jan 6, 2026")
  tab.click("Fair total")
  expect bases(tab)[..2]
    == ["Left as billed: no rate", "Left as billed: no rate, and a bill is missing"]
  notes = tab.texts(css(".letter .note"))
  expect notes[1] == "I could not check October 2025{were_left}I have no rate for some of the days."
  expect notes[2].ends_with(
    "June 2026{were_left}I have no rate for some of the days, and a bill is missing."
  )
}
