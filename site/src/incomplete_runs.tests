// A catch-up bill and its estimates, when a rate or a bill for some of their days is missing.
import json
import test_tabs { BrowserTab, css, open_tab }
import ./browsing { cells, delete, headline, open_records, totals }
import ./rules/bills { Bill }
import ./rules/days { on }
import ./rules/helpers { bill, bills_of, rates_of, reading }
import ./rules/household { Household }
import ./rules/rates { Block, Rate }

with test_tabs

const january = bill("2026-01-01", "2026-01-31", 100, 10)
const february = bill("2026-01-31", "2026-03-02", 100, 10)
const catch_up = Bill { ..bill("2026-03-02", "2026-04-01", 700, 230), is_estimated: false }

// The meter shows 300 kWh a month. A bill's first 300 cost 10 cents each, and the rest cost 50.
fn open_quarter(bills: [Bill], rate_from: Str) -> BrowserTab {
  rate = Rate { from: on(rate_from), blocks: [Block { size: 300, price: 0.10 }], top_price: 0.50 }
  var household = Household { ..Household.empty(), bills: bills_of(bills), rates: rates_of([rate]) }
  household.readings.add(reading("2026-01-01", 1000))
  household.readings.add(reading("2026-04-01", 1900))
  tab = open_tab("/")
  tab.store(:local, "household", json.encode(household))
  tab.reload()
  tab
}

fn example_without_first_rate() -> BrowserTab {
  tab = open_records()
  tab.click("Rates")
  delete(tab, "Edit the rate from Jul 1, 2025")
  tab.click("Fair total")
  tab
}

fn example_without_bill(period: Str) -> BrowserTab {
  tab = open_records()
  delete(tab, "Edit the bill for {period}")
  tab.click("Fair total")
  tab
}

fn expect_no_total_or_letter(tab: BrowserTab) {
  expect headline(tab) == "What should your bills have been?" and totals(tab) == []
  tab.click("Letter")
  expect tab.count(css(".letter")) == 0
}

fn expect_whole_quarter_corrected(tab: BrowserTab) {
  expect headline(tab) == "You were overcharged $160.00"
  expect totals(tab) == ["$250.00", "for 900 kWh", "$90.00", "for 900 kWh"]
}

const after_the_catch_up: List<Text> = ["−$15.50", "−$17.22", "−$10.62"]

test "a complete run is corrected" {
  expect_whole_quarter_corrected(open_quarter([january, february, catch_up], "2026-01-01"))
}

test "a catch-up isn't corrected while its estimates have no rate" {
  expect_no_total_or_letter(open_quarter([january, february, catch_up], "2026-03-02"))
}

test "a catch-up isn't corrected while one of its estimates is missing" {
  expect_no_total_or_letter(open_quarter([january, catch_up], "2026-01-01"))
}

test "without the example's first rate, only the bills after its catch-up are corrected" {
  tab = example_without_first_rate()
  expect headline(tab) == "You were overcharged $43.34"
  expect totals(tab) == ["$1,530.72", "for 7,697 kWh", "$1,487.38", "for 7,429 kWh"]
  expect cells(tab, "months", 7) == List<Text>.filled(9, "$0.00") + after_the_catch_up
}

test "a bill that's missing from the middle of a run leaves all of the run as sent" {
  tab = example_without_bill("Dec 5, 2025 – Jan 6, 2026")
  expect headline(tab) == "You were overcharged $43.34"
  expect totals(tab) == ["$1,464.30", "for 7,267 kWh", "$1,420.96", "for 6,999 kWh"]
  expect cells(tab, "months", 7) == List<Text>.filled(8, "$0.00") + after_the_catch_up
  expect cells(tab, "months", 4)[7] == "465"
}

test "a run starts where the last actual bill ended, so its first estimate is missed too" {
  tab = example_without_bill("Nov 5 – Dec 5, 2025")
  expect headline(tab) == "You were overcharged $43.34"
  expect totals(tab)[2..] == ["$1,423.93", "for 7,024 kWh"]
}

test "a bill that's missing after the last actual one holds nothing back" {
  tab = example_without_bill("Aug 5 – Sep 4, 2026")
  expect headline(tab) == "You were overcharged $314.69"
  expect totals(tab)[2..] == ["$1,124.28", "for 6,998 kWh"]
}

test "the letter states the use that its total pays for, and its table the use that was measured" {
  tab = example_without_bill("Dec 5, 2025 – Jan 6, 2026")
  tab.click("Letter")
  expect tab.texts(css(".letter .opening"))[1].contains(
    "the total is $1,420.96 for 6,999 kWh. Please credit my account with the difference of $43.34,"
  )
  expect tab.texts(css("#letter-months tfoot td"))
    == ["Total", "7,267", "6,519", "$1,464.30", "$1,420.96", "−$43.34"]
}

test "an estimate that's in no run, and is left for want of a rate, counts its billed use too" {
  tab = open_quarter([january, february], "2026-01-31")
  expect totals(tab) == ["$20.00", "for 200 kWh", "$40.00", "for 400 kWh"]
  expect cells(tab, "months", 4) == ["300", "300"]
}
