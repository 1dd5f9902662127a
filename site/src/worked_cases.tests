// Whole cases, from pasted bills to the letter, in which several rules meet.
import test_tabs { BrowserTab, css }
import ./browsing {
  add_reading, catch_up, cells, choose, credit_asked, gate_bills, headline, loose_ends, open_backup,
  open_empty, open_pasted, open_with, paste_bills, paste_readings, problem, question, settle,
  totals, used,
}

with test_tabs

fn fair_charges(tab: BrowserTab) -> Text {
  tab.click("Fair total")
  cells(tab, "months", 6).join(" ")
}

test "README's example runs as shown" {
  tab = open_empty()
  tab.click("Rates")
  tab.click("Add a rate")
  tab.type("In force from", "2026-01-01")
  tab.type("Price of tier 1", "0.10")
  tab.click("Add a tier")
  tab.type("Use in tier 1", "300")
  tab.type("Price of tier 2", "0.50")
  tab.click("Save")
  paste_bills(tab, [
    "2026-01-31, 2026-03-02, 1350 A, 1450 E, 100, 10.00",
    "2026-03-02, 2026-04-01, 1450 E, 1550 E, 100, 10.00",
    "2026-04-01, 2026-05-01, 1550 E, 2250 A, 700, 230.00",
  ])
  add_reading(tab, "2026-03-02", "1750")
  expect credit_asked(tab) == "$120.00"
  expect used(tab) == "400 250 250" and fair_charges(tab) == "$80.00 $25.00 $25.00"
  expect question(tab) == "Your readings agree" and loose_ends(tab) == []
}

test "a fixed charge, tax and a change of rate are priced with and without a reading of one's own" {
  tab = open_with([], [])
  tab.click("Rates")
  tab.click("Edit the rate from Jan 1, 2026")
  tab.type("Fixed charge", "12.00")
  tab.type("Tax (%)", "5")
  tab.click("Save")
  tab.click("Add a rate")
  tab.type("In force from", "2026-03-17")
  tab.type("Price of tier 1", "0.12")
  tab.type("Price of tier 2", "0.60")
  tab.type("Fixed charge", "15.00")
  tab.click("Save")
  paste_bills(tab, [
    "2026-01-31, 2026-03-02, 1350 A, 1450 E, 100, 23.10",
    "2026-03-02, 2026-04-01, 1450 E, 1550 E, 100, 25.73",
    "2026-04-01, 2026-05-01, 1550 E, 2250 A, 700, 305.55",
  ])
  expect fair_charges(tab) == "$44.10 $48.83 $53.55" and loose_ends(tab) == []
  expect credit_asked(tab) == "$207.90"
  tab.click("Readings & bills")
  add_reading(tab, "2026-03-17", "1890")
  expect used(tab) == "360 300 240"
  expect fair_charges(tab) == "$75.60 $60.80 $45.99" and loose_ends(tab) == []
  expect credit_asked(tab) == "$171.99"
}

test "a run across a new year and a leap day is corrected once its first days have a rate" {
  tab = open_with([], [], rate_from: "2024-01-01")
  paste_bills(tab, [
    "2023-12-17, 2024-01-16, 1000 A, 1100 E, 100, 10.00",
    "2024-01-16, 2024-02-15, 1100 E, 1200 E, 100, 10.00",
    "2024-02-15, 2024-03-16, 1200 E, 1900 A, 700, 230.00",
  ])
  add_reading(tab, "2024-02-29", "1740")
  expect totals(tab) == []
  expect loose_ends(tab)
    .any(it => it.contains("January 2024 (Dec 17 – Jan 16) to March 2024 are left as sent"))
  tab.click("Rates")
  tab.click("Edit the rate from Jan 1, 2024")
  tab.type("In force from", "2023-12-01")
  tab.click("Save")
  expect used(tab) == "300 300 300" and credit_asked(tab) == "$160.00"
}

test "a rollover that the bill and the owner both read is asked about once, and listed once" {
  tab = open_pasted([
    "2026-01-01, 2026-01-31, 9400 A, 9700 A, 300, 30.00",
    "2026-01-31, 2026-03-02, 9700 A, 9800 E, 100, 10.00",
    "2026-03-02, 2026-04-01, 9800 E, 300 A, 500, 130.00",
  ])
  add_reading(tab, "2026-04-01", "300")
  expect question(tab) == "Did the dial roll over?"
  tab.click("Yes, it rolled over")
  expect question(tab) == "Your readings agree"
  expect tab.texts(css(".tally li")) == ["Trusted readings 4", "Rollovers 1"]
  expect credit_asked(tab) == "$80.00"
  expect tab.texts(css("#letter-readings tbody tr"))[2..] == [
    "Apr 1, 2026 300 Utility Printed on the bill. The dial rolled over",
    "Apr 1, 2026 300 Customer",
  ]
}

test "high use on a settled bill is still asked about, and a backup has the answer and the date" {
  tab = open_pasted([
    "2026-01-01, 2026-01-31, 1000 A, 2777 A, 1777, 768.50",
    "2026-01-31, 2026-03-02, 2777 A, 2877 E, 100, 10.00",
    "2026-03-02, 2026-04-01, 2877 E, 3377 A, 500, 130.00",
  ])
  settle(tab, "2026-01-31")
  expect tab.has_text(css("#questions"), "1,777 kWh from Jan 1, 2026 to Jan 31, 2026")
  expect credit_asked(tab) == "$80.00"
  tab.click("It's right as it is")
  choose(tab, "Save a backup")
  choose(tab, "Start afresh")
  tab.click("Replace")
  expect totals(tab) == []
  open_backup(tab, tab.downloads()[0].text())
  expect question(tab) == "Your readings agree" and tab.is_visible("1 earlier bill is settled")
  expect credit_asked(tab) == "$80.00"
}

test "a run that follows both a settled estimate and a missing bill gives both reasons" {
  tab = open_pasted(gate_bills[..3] + gate_bills[4..] + catch_up)
  settle(tab, "2026-04-01")
  ends = loose_ends(tab)
  expect totals(tab) == [] and ends.size == 2
  expect ends[0].starts_with("May 2026 follows an estimate that's settled")
  expect ends[1].starts_with("No bill covers Apr 1 – May 1, 2026")
  expect cells(tab, "months", 2)
    == List<Text>.filled(2, "Left as billed: a bill is missing, and an earlier estimate is settled")
}

test "an entry that's a bill's estimate has no loose end while that bill is settled" {
  tab = open_pasted(
    gate_bills + catch_up + ["2026-06-30, 2026-07-30, 42800 A, 42900 E, 100, 10.00"]
  )
  add_reading(tab, "2026-04-01", "41700")
  add_reading(tab, "2026-07-30", "43100")
  settle(tab, "2026-06-30")
  expect loose_ends(tab) == [] and headline(tab) == "You were undercharged $20.00"
  tab.click("Readings & bills")
  tab.click("Clear date")
  expect loose_ends(tab).map(it => copy it.cut_text(", and").0)
    == ["41,700 on Apr 1, 2026 is a bill's estimate"]
  expect credit_asked(tab) == "$140.00"
}

test "loose ends of several kinds come in order, each with its own buttons" {
  tab = open_pasted(gate_bills[..1] + [gate_bills[1].replace("41300", "41305")] + gate_bills[2..])
  add_reading(tab, "2026-04-01", "41700")
  expect headline(tab) == "2 of your 5 bills couldn't be checked"
  expected: List<(Text, List<Text>)> = [
    ("41,700 on Apr 1, 2026 is a bill's estimate", ["Set it aside"]),
    (
      "January 2026 and February 2026 disagree on the number of their shared read",
      ["Edit January 2026", "Edit February 2026"],
    ),
    (
      "The reads for February 2026 differ by 295 kWh, but 300 kWh were billed.",
      ["Edit February 2026"],
    ),
    ("Apr 1 – May 31, 2026 is after your last trusted reading", ["Add a later reading"]),
  ]

  ends = loose_ends(tab)
  expect ends.size == expected.size
  for i, (start, buttons) in expected {
    expect ends[i].starts_with(start)
    expect tab.texts(css("#loose-ends li:nth-child({i + 1}) button")) == buttons
  }
}

test "a pasted estimate's line is counted with the headings and the blank lines" {
  tab = open_with([], [])
  paste_readings(tab, ["Date, Reading, Note", "2026-01-31, 1350", "", "2026-03-02, 1650, Dock E"])
  expect problem(tab).starts_with("Line 4: Its note says that it's an estimate")
  expect cells(tab, "readings", 2) == []
}
