// The forms feed the proved rules, so these check that what's typed is what reaches them. Each
// meter shows 300 kWh a month, which costs $30, unless a test says otherwise.
import test_tabs { BrowserTab, css }
import ./browsing { cells, headline, open_with, problem, used }
import ./rules/helpers { four_bills, reading }
import ./rules/readings { Reading }

with test_tabs

const steady = [reading("2026-01-01", 1000), reading("2026-05-01", 2200)]

fn open_records_of(readings: [Reading]) -> BrowserTab {
  tab = open_with(four_bills, readings)
  tab.click("Readings & bills")
  tab
}

test "a reading that's entered as a rollover counts one turn of the dial" {
  tab = open_records_of([reading("2026-01-01", 9500)])
  tab.click("Add a reading")
  tab.type("Date", "2026-05-01")
  tab.type("The meter showed", "700")
  tab.type("Since the reading before", "The dial rolled over to zero")
  tab.click("Save")
  expect headline(tab) == "You were overcharged $160.00"
  expect used(tab) == "300 300 300 300"
}

test "editing a reading's note doesn't forget that it's from a new meter" {
  tab = open_records_of([
    steady[0],
    reading("2026-03-02", 1600),
    reading("2026-04-01", 1700, event: :new_meter),
    reading("2026-05-01", 2000),
  ])

  tab.click("Edit 1,700 on Apr 1, 2026")
  tab.type("Note", "Second-hand")
  tab.click("Save")
  expect cells(tab, "readings", 2)[1] == "1,700 new meter"
  expect used(tab) == "300 300 300 300"
}

test "a changeover has to be between the two readings, and its new meter needn't start at zero" {
  tab = open_with(four_bills, [steady[0], reading("2026-05-01", 500, event: :new_meter)])
  tab.click("Enter the changeover")
  tab.type("Replaced on", "2025-12-31")
  tab.type("Old meter's last reading", "1800")
  tab.type("New meter's first reading", "100")
  tab.click("Save")
  expect problem(tab) == "By your readings, the meter was replaced in Jan 1 – May 1, 2026."
  tab.type("Replaced on", "2026-03-02")
  tab.click("Save")
  expect used(tab) == "400 400 200 200"
}

test "a changeover on the day of another replacement is refused, and measures nothing across meters" {
  tab = open_with(four_bills, [
    steady[0],
    reading("2026-01-31", 1700, event: :new_meter),
    reading("2026-05-01", 900, event: :new_meter),
  ])

  tab.click(css("#loose-ends li:nth-child(2) button"))
  tab.type("Replaced on", "2026-01-31")
  tab.type("Old meter's last reading", "1700")
  tab.click("Save")
  expect problem(tab)
    == "Another replacement is recorded on that day. Use the nearest day that has none."
  tab.type("Replaced on", "2026-02-01")
  tab.click("Save")
  expect cells(tab, "months", 2)
    == ["Left as billed: no readings", "Readings", "Readings", "Readings"]
}

test "a bill whose start date is changed is moved, and is still an actual read" {
  tab = open_records_of(steady)
  tab.click("Edit the bill for Jan 1 – Jan 31, 2026")
  tab.type("Start date", "2026-01-11")
  tab.click("Save")
  expect cells(tab, "bills", 2)[3..] == ["300 kWh actual read"]
  expect used(tab) == "200 300 300 300"
}

test "a rate whose first day is changed is no longer in force from its old one" {
  tab = open_with(four_bills, steady)
  tab.click("Rates")
  tab.click("Edit the rate from Jan 1, 2026")
  tab.type("In force from", "2026-01-31")
  tab.click("Save")
  expect tab.texts(css(".rate hgroup")) == ["From Jan 31, 2026 and still in force"]
  tab.click("Fair total")
  expect cells(tab, "months", 2) == ["Left as billed: no rate", "Readings", "Readings", "Readings"]
}

// 200 × $0.12345 + 100 × $0.2345 + $10 is $58.14, and 6.125% of that is $3.56.
test "a rate's prices, fixed charge and tax are kept to their last places" {
  tab = open_with(four_bills, steady)
  tab.click("Rates")
  tab.click("Edit the rate from Jan 1, 2026")
  tab.type("Use in tier 1", "200")
  tab.type("Price of tier 1", "0.12345")
  tab.type("Price of tier 2", "0.2345")
  tab.type("Fixed charge", "10")
  tab.type("Tax (%)", "6.125")
  tab.click("Save")
  expect tab.texts(css(".stairs li")) == ["$0.12345 First 200 kWh", "$0.2345 The rest"]
  tab.click("Fair total")
  expect cells(tab, "months", 6) == ["$61.70", "$61.70", "$61.70", "$61.70"]
}
