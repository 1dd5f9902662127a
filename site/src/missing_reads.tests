// The page asks for one of the utility's reads when the fair total isn't for the use billed.
import json
import test_tabs { BrowserTab, css, open_tab }
import ./browsing {
  cells, choose, credit_asked, headline, loose_ends, loose_ends_here, open_backup, open_with,
  totals,
}
import ./rules/bills { Bill }
import ./rules/helpers { four_bills, reading }
import ./rules/household { Household }
import ./rules/readings { Reading }

with test_tabs

const own_readings: List<Reading> = [reading("2026-01-01", 1000), reading("2026-03-02", 1600)]

fn bills_with(january: Bill, april: Bill) -> List<Bill> {
  [january, four_bills[1], four_bills[2], april]
}

// The meter showed 1,350 on Jan 31, but even spreading gives January only 300 of its 350 kWh.
fn open_household_a(more: [Reading]) -> BrowserTab {
  january = Bill { ..four_bills[0], units: 350, charged: 55 }
  april = Bill { ..four_bills[3], units: 650, charged: 205 }
  open_with(bills_with(january, april), own_readings + more)
}

// The meter showed 1,300 on Jan 31, and the utility read it as 1,250.
fn open_household_b() -> BrowserTab {
  january = Bill { ..four_bills[0], units: 250, charged: 25 }
  april = Bill { ..four_bills[3], units: 750, charged: 255 }
  open_with(bills_with(january, april), own_readings + [reading("2026-01-31", 1300)])
}

const ways_to_send: List<Text> = ["Print or save as PDF", "Copy as text", "Download a spreadsheet"]

fn can_send(tab: BrowserTab) -> Bool {
  is_shown = tab.count(css(".letter")) == 1
  expect ways_to_send.all(way => tab.is_visible(way) == is_shown)
  is_shown
}

fn expect_held_for(tab: BrowserTab, day: Str) {
  expect not can_send(tab)
  expect tab.texts(css(".held h2")) == ["Your letter is waiting for the read on {day}"]
}

fn expect_letter_for(tab: BrowserTab, credit: Str) {
  expect can_send(tab) and tab.count(css(".held")) == 0
  expect credit_asked(tab) == credit
}

fn missing_note(tab: BrowserTab) -> Text {
  tab.texts(css(".letter .note")).filter(note => note.starts_with("I have no reading")).join("")
}

const without_either = "I have no reading that I trust for Jan 31, 2026 and May 1, 2026. "
  + "Up to your last actual read, this total is for 1,150 kWh, and your bills come to 1,200 kWh."

fn add_read(tab: BrowserTab, date: Str, dial: Str, place: Str = "main") {
  tab.click(css("{place} button", text: "Add the utility's read"))
  expect tab.value("Date") == date and tab.value("Read by") == "utility"
  tab.type("The meter showed", dial)
  tab.click("Save")
}

test "a misread that a later run counts again is put right by the read that ends that run" {
  tab = open_household_b()
  expect headline(tab) == "You were overcharged $155.00" and totals(tab)[3] == "for 1,250 kWh"
  expect loose_ends(tab)[1..] == [
    "You have no trusted reading for May 1, 2026, and the days just before it aren't measured. "
      + "Their use comes from what was billed, and may be paid for twice or not at all. "
      + "Up to the last actual read, the fair total is for 1,250 kWh, and the bills come to 1,200 kWh.",
  ]

  add_read(tab, "2026-05-01", "2200")
  expect cells(tab, "months", 4) == ["300", "300", "300", "300"]
  expect headline(tab) == "You were overcharged $180.00" and loose_ends(tab) == []
}

test "the letter is held until the read that puts its credit right is added" {
  tab = open_household_a([])
  expect cells(tab, "months", 4) == ["300", "300", "275", "275"]
  tab.click("Letter")
  expect headline(tab) == "You were overcharged $165.00"
  expect_held_for(tab, "Jan 31, 2026")
  expect tab.has_text(css(".held"), "use may have been spread across the utility's read that day")
  add_read(tab, "2026-01-31", "1350")
  expect_letter_for(tab, "$140.00")
  expect cells(tab, "letter-months", 3) == ["350", "250", "300", "300"] and missing_note(tab) == ""
}

// The utility's January is low, right or high, and the owner has read the meter on some days.
test "the letter and the spreadsheet can be had just when no read is asked for" {
  units = each(250, 300, 301)
  april = Bill { ..four_bills[3], units: 1000 - units }
  more = [reading("2026-01-31", 1300), reading("2026-05-01", 2200)].filter(_ => each(false, true))
  tab = open_with(bills_with(Bill { ..four_bills[0], units }, april), own_readings + more)
  is_asking = tab.is_visible("Add the utility's read")
  expect is_asking == (totals(tab)[3] != "for 1,200 kWh")
  tab.click("Letter")
  expect can_send(tab) == not is_asking
}

test "the letter is held for a run's last read too, with the reason for that day" {
  tab = open_household_b()
  tab.click("Letter")
  expect_held_for(tab, "May 1, 2026")
  expect tab.has_text(css(".held"), "the days just before it aren't measured")
  expect not tab.has_text(css(".screen"), "spread across")
  add_read(tab, "2026-05-01", "2200")
  expect_letter_for(tab, "$180.00")
}

test "readings that contradict each other come before a missing read" {
  tab = open_household_a([reading("2026-03-02", 1660)])
  tab.click("Letter")
  expect tab.texts(css(".held h2")) == ["Your letter is nearly ready"] and not can_send(tab)
  tab.click("Set it aside")
  expect_held_for(tab, "Jan 31, 2026")
}

test "nothing is asked for if both ends of a catch-up are read, though its use differs" {
  tab = open_with([four_bills[3]], [reading("2026-04-01", 1900), reading("2026-05-01", 2200)])
  expect loose_ends(tab) == [
    "By the actual read on May 1, 2026, the bills come to 700 kWh, but the use comes to 300 kWh. "
      + "An earlier bill or a reading may be missing, or the utility misread the meter.",
  ]

  tab.click("Letter")
  expect_letter_for(tab, "$200.00")
}

test "going on without a read is for that day alone, is one step for Undo, and outlasts a reload" {
  tab = open_household_a([])
  tab.click("Letter")
  tab.click("Go on without it")
  expect_held_for(tab, "May 1, 2026")
  tab.click("Go on without it")
  expect_letter_for(tab, "$165.00")
  expect missing_note(tab) == without_either
  tab.press("ctrl+z")
  expect_held_for(tab, "May 1, 2026")
  tab.click("Go on without it")
  tab.reload()
  tab.click("Letter")
  tab.click("Copy as text")
  expect (tab.copied() else "").lines().has(without_either)

  // Each has a loose end, after the one about the unmeasured days.
  ends = loose_ends_here(tab)[1..]
  expect ends.map(end => end.cut_text(", 2026").0)
    == ["You have no trusted reading for Jan 31", "You have no trusted reading for May 1"]
  expect ends.all(end => end.ends_with("The letter goes without that read, and says so."))
  add_read(tab, "2026-01-31", "1350", place: "#loose-ends li:nth-child(2)")
  expect_letter_for(tab, "$140.00")
  expect missing_note(tab) == "" and not tab.is_visible("Add the utility's read")
}

test "a read from the utility that's set aside counts as gone without" {
  read = Reading { ..reading("2026-01-31", 1350), reader: :utility, is_trusted: false }
  tab = open_household_a([read])
  expect not loose_ends(tab).any(end => end.contains("Jan 31"))
  tab.click("Letter")
  expect_held_for(tab, "May 1, 2026")
  tab.click("Go on without it")
  expect missing_note(tab) == without_either
  tab.click("Undo")
  add_read(tab, "2026-05-01", "2200")
  expect_letter_for(tab, "$160.00")
  expect cells(tab, "letter-months", 3) == ["300", "300", "300", "300"]
  expect tab.texts(css(".letter .note"))[1..]
    == ["I left out 1 reading that I doubt (Jan 31, 2026)."]
}

test "a reading of the owner's own that's set aside doesn't" {
  tab = open_household_a([Reading { ..reading("2026-01-31", 1350), is_trusted: false }])
  tab.click("Letter")
  expect_held_for(tab, "Jan 31, 2026")
}

test "a double click goes on without just one read, which changes no figure and no record" {
  tab = open_household_a([])
  before = json.decode<Household>(tab.stored(:local, "household") else "")
  figures = (totals(tab), tab.texts(css("#months td")))
  tab.click("Letter")
  tab.double_click("Go on without it")
  expect_held_for(tab, "May 1, 2026")
  expect loose_ends(tab)[1..].map(end => end.contains("May 1")) == [true]
  expect (totals(tab), tab.texts(css("#months td"))) == figures
  expect json.decode<Household>(tab.stored(:local, "household") else "")
    == Household { ..before, skipped_reads: [four_bills[0].to] }
}

test "two tabs each go on without a read, and a backup has both" {
  tab = open_household_a([])
  other = open_tab("/")
  for each in [tab, other] { each.click("Letter") }
  for each in [tab, other] { each.click("Go on without it") }
  choose(tab, "Save a backup")
  laptop = open_tab("/", browser: "laptop")
  open_backup(laptop, tab.downloads()[0].text())
  laptop.click("Letter")
  expect missing_note(laptop) == without_either
}

test "records and backups from before a read could be skipped still open" {
  saved = open_household_a([]).stored(:local, "household") else ""
  older = saved.replace(`,"skipped_reads":[]`, "")
  expect older != saved and not older.contains("skipped")
  tab = open_tab("/", browser: "laptop")
  if each(true, false) {
    open_backup(tab, older)
  } else {
    tab.store(:local, "household", older)
    tab.reload()
  }

  tab.click("Letter")
  expect_held_for(tab, "Jan 31, 2026")
}
