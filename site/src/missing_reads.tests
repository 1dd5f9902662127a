// The page asks for one of the utility's reads when the fair total isn't for the use billed.
import test_tabs { BrowserTab }
import ./browsing { cells, headline, loose_ends, open_with, totals }
import ./rules/bills { Bill }
import ./rules/helpers { four_bills, reading }
import ./rules/readings { Reading }

with test_tabs

const own_readings: List<Reading> = [reading("2026-01-01", 1000), reading("2026-03-02", 1600)]

// The meter showed 1,300 on Jan 31, and the utility read it as 1,250.
fn open_household_b() -> BrowserTab {
  january = Bill { ..four_bills[0], units: 250, charged: 25 }
  catch_up = Bill { ..four_bills[3], units: 750, charged: 255 }
  bills = [january, four_bills[1], four_bills[2], catch_up]
  open_with(bills, own_readings + [reading("2026-01-31", 1300)])
}

fn add_read(tab: BrowserTab, date: Str, dial: Str) {
  tab.click("Add the utility's read")
  expect tab.value("Date") == date and tab.value("Read by") == "utility"
  tab.type("The meter showed", dial)
  tab.click("Save")
}

test "a misread that a later run counts again is put right by the read that ends that run" {
  tab = open_household_b()
  expect headline(tab) == "You were overcharged $155.00" and totals(tab)[3] == "for 1,250 kWh"
  expect loose_ends(tab)[1..] == [
    "You have no trusted reading for May 1, 2026, and the days just before it aren't measured. "
      + "Their use comes from what was billed, and may be paid for twice or not at all. "
      + "Up to the last actual read, the fair total is for 1,250 kWh, and the bills come to 1,200 kWh.",
  ]

  add_read(tab, "2026-05-01", "2200")
  expect cells(tab, "months", 4) == ["300", "300", "300", "300"]
  expect headline(tab) == "You were overcharged $180.00" and loose_ends(tab) == []
}
