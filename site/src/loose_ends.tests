// What the page says when the records have holes in them, and mending those.
import test_tabs { css }
import ./browsing {
  cells, delete, headline, loose_ends, loose_ends_here, open_records, open_with, problem, totals,
}
import ./rules/bills { Bill }
import ./rules/helpers { bill, four_bills, reading }

with test_tabs

test "days after the last trusted reading keep their estimate, and the page says so" {
  tab = open_records()
  expect loose_ends(tab) == []
  tab.click("Readings & bills")
  tab.click("Trust 1,446 on Oct 11, 2026")
  expect headline(tab) == "You were overcharged $322.49"
  tab.click("1 loose end could change this")
  expect loose_ends_here(tab) == [
    "Sep 6 – Oct 5, 2026 is after your last trusted reading, so the bills' own figures stand in.",
  ]
  expect cells(tab, "months", 2)[11] == "Readings for 2 of 31 days"
}

test "a bill from before the first reading stands, until its opening read is added" {
  tab = open_records()
  delete(tab, "Edit 97,214 on Oct 6, 2025")
  expect loose_ends(tab)[0].starts_with("Oct 6 – Nov 5, 2025 is before your first trusted reading")
  expect cells(tab, "months", 2)[0] == "Left as billed: no readings"
  tab.click("Add an earlier reading")
  tab.type("The meter showed", "97214")
  tab.click("Save")
  expect loose_ends(tab) == []
}

test "a new meter that's only noticed later can be pinned down with the changeover's readings" {
  tab = open_records()
  delete(tab, "Edit 0 on Jul 7, 2026")
  delete(tab, "Edit 3,296 on Jul 7, 2026")
  tab.click("Yes, it's a new meter")
  expect loose_ends(tab)[0].starts_with("The meter was replaced in Jun 7 – Aug 2, 2026.")
  tab.click("Enter the changeover")
  tab.type("Replaced on", "2026-08-03")
  tab.type("Old meter's last reading", "3296")
  tab.click("Save")
  expect problem(tab) == "By your readings, the meter was replaced in Jun 7 – Aug 2, 2026."
  tab.type("Replaced on", "2026-07-07")
  tab.click("Save")
  expect loose_ends(tab) == [] and headline(tab) == "You were overcharged $331.91"
}

test "a missing estimate is noticed, since the catch-up bill then seems too large" {
  tab = open_records()
  delete(tab, "Edit the bill for Dec 5, 2025 – Jan 6, 2026")
  ends = loose_ends(tab)
  expect ends.size == 2 and ends[0].starts_with("No bill covers Dec 5, 2025 – Jan 6, 2026")
  expect ends[1].contains(
    "Jul 7, 2026, the bills come to 5,652 kWh, but the use comes to 5,172 kWh"
  )
}

test "a missing change of rate is noticed, since the bills' charges then don't match" {
  tab = open_records()
  tab.click("Rates")
  delete(tab, "Edit the rate from Jun 1, 2026")
  expect loose_ends(tab)[0].starts_with(
    "At your rates, the 405 kWh billed for May 2026 would cost $63.45, not $64.23. The same goes for 4 more bills."
  )
  tab.click("May 2026")
  expect tab.texts(css(".as-billed .item")).has("Not explained by your rates +$0.78")
}

test "a missing first rate is asked for from the first bill's day" {
  tab = open_records()
  tab.click("Rates")
  delete(tab, "Edit the rate from Jul 1, 2025")
  expect loose_ends(tab)[0].starts_with("No rate is in force on Oct 6, 2025.")
  tab.click("Add an earlier rate")
  expect tab.value("In force from") == "2025-10-06"
}

// 6,082 kWh were used by the catch-up bill, and 3,407 had been billed before it.
test "an actual read may leave the bills 5% from the meter, and no more" {
  tab = open_records()
  for (units, is_flagged) in [("2981", false), ("2982", true)] {
    tab.click("Readings & bills")
    tab.click("Edit the bill for Jun 4 – Jul 7, 2026")
    tab.type("Use billed (kWh)", units)
    tab.click("Save")
    expect loose_ends(tab).any(end => end.starts_with("By the actual read")) == is_flagged
  }
}

test "without the catch-up bill's reading, its days get what's left of the billed use" {
  tab = open_records()
  tab.click("Trust 3,296 on Jul 7, 2026")
  expect headline(tab) == "You were overcharged $331.91" and loose_ends(tab).size == 1
  expect cells(tab, "months", 2)[8] == "Readings for 3 of 33 days"
  tab.click("Letter")
  expect tab.texts(css(".letter .note"))[1]
    == "The readings cover 3 of the 33 days in June 2026. "
      + "The rest share the use that your actual read leaves unaccounted for."
}

// The meter showed 1,350 on Jan 31, but even spreading gives January only 300 of its 350 kWh.
test "use that slips across an actual read is pointed out, until that read is entered" {
  january = Bill { ..four_bills[0], units: 350, charged: 55 }
  catch_up = Bill { ..four_bills[3], units: 650, charged: 205 }
  readings = [reading("2026-01-01", 1000), reading("2026-03-02", 1600)]
  tab = open_with([january, four_bills[1], four_bills[2], catch_up], readings)
  expect totals(tab) == ["$280.00", "for 1,200 kWh", "$115.00", "for 1,150 kWh"]
  expect loose_ends(tab)[1..] == [
    "You have no trusted reading for Jan 31, 2026, so use may have been spread across the utility's read that day, "
      + "and be paid for twice or not at all. Up to the last actual read, the fair total is for 1,150 kWh, "
      + "and the bills come to 1,200 kWh.",
  ]

  tab.click("Add the utility's read")
  tab.type("The meter showed", "1350")
  tab.click("Save")
  expect totals(tab)[2..] == ["$140.00", "for 1,200 kWh"] and loose_ends(tab).size == 1
}

test "a rollover that counts no turn is pointed out, until a reading in between shows the turn" {
  readings = [reading("2026-01-01", 1000), reading("2026-05-01", 1200, event: :rollover)]
  tab = open_with([bill("2026-01-01", "2026-05-01", 9000, 4380)], readings)
  expect totals(tab)[3] == "for 200 kWh"
  expect loose_ends(tab) == [
    "1,200 on May 1, 2026 is marked as a rollover, but is no lower than the reading before it, "
      + "so no turn was counted. If the dial went all the way round, add a reading in between.",
  ]

  tab.click("Letter")
  expect tab.count(css(".letter")) == 1
  tab.click("Add a reading in between")
  tab.type("Date", "2026-03-02")
  tab.type("The meter showed", "6000")
  tab.click("Save")
  expect totals(tab)[3] == "for 10,200 kWh" and loose_ends(tab) == []
  expect headline(tab) == "You were undercharged $600.00"
}
