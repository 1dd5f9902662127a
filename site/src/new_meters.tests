// A meter that was replaced once, on Mar 12 at 45,700, however the page comes to hear of it.
import test_tabs { BrowserTab, css }
import ./browsing {
  add_reading, credit_asked, loose_ends, open_pasted, open_with, paste_bills, paste_readings,
  question, used,
}

with test_tabs

const bills: List<Text> = [
  "2026-01-01, 2026-01-31, 45000 A, 45300 A, 300, 30.00",
  "2026-01-31, 2026-03-02, 45300 A, 45400 E, 100, 10.00",
  "2026-03-02, 2026-04-01, 45400 E, 200 A, 500, 130.00",
  "2026-04-01, 2026-05-01, 200 A, 700 E, 500, 130.00",
  "2026-05-01, 2026-05-31, 700 E, 1200 E, 500, 130.00",
]

const own: List<Text> = ["2026-02-15 45450", "2026-05-31 800"]
const agreeing: List<Text> = ["2026-04-01 200"]

fn say_it_was_replaced(tab: BrowserTab) {
  expect question(tab) == "Was the meter replaced?"
  tab.click("Yes, it's a new meter")
}

fn expect_one_new_meter(tab: BrowserTab) {
  expect used(tab) == "300 300 300 300 300" and question(tab) == "Your readings agree"
  expect tab.texts(css(".tally li")).last() == "New meters 1"
  expect credit_asked(tab) == "$280.00"
  expect tab.texts(css("#letter-readings tbody tr")).count(row => row.contains("New meter")) == 1
}

fn enter_changeover(tab: BrowserTab) {
  tab.click("Fair total")
  tab.click(css("#loose-ends li:first-child button", text: "Enter the changeover"))
  tab.type("Replaced on", "2026-03-12")
  tab.type("Old meter's last reading", "45700")
  tab.click("Save")
}

test "a second reading that agrees doesn't hide a new meter, and one answer does for both" {
  tab = open_pasted(bills)
  paste_readings(tab, own + agreeing)
  say_it_was_replaced(tab)
  expect_one_new_meter(tab)
}

test "nothing more is asked if the owner's reading comes after the answer" {
  tab = open_pasted(bills)
  paste_readings(tab, own)
  say_it_was_replaced(tab)
  add_reading(tab, "2026-04-01", "200")
  expect_one_new_meter(tab)
}

test "nothing more is asked if the bill comes after the answer, and a changeover still pins it down" {
  tab = open_with([], [])
  paste_readings(tab, own + agreeing)
  say_it_was_replaced(tab)
  paste_bills(tab, bills)
  expect_one_new_meter(tab)
  enter_changeover(tab)
  expect_one_new_meter(tab)
  expect loose_ends(tab) == []
}

test "two readings that agree count as one new meter, even if both are marked" {
  tab = open_pasted(bills)
  paste_readings(tab, own)
  say_it_was_replaced(tab)
  tab.click("Add a reading")
  tab.type("Date", "2026-04-01")
  tab.type("The meter showed", "200")
  tab.type("Since the reading before", "The meter was replaced")
  tab.click("Save")
  expect_one_new_meter(tab)
}

// The owner's 800 is marked before the bills show that the new meter was already there on Apr 1.
fn open_marked_late() -> BrowserTab {
  tab = open_with([], [])
  paste_readings(tab, own)
  say_it_was_replaced(tab)
  paste_bills(tab, bills)
  tab
}

fn say_it_is_the_same(tab: BrowserTab) {
  expect question(tab) == "Is it the same new meter?"
  expect tab.texts(css(".register")).last() == "8 0 0"
  expect tab.has_text(css("#questions"), "Those days aren't measured while 800 has that mark.")
  tab.click("Yes, it's the same meter")
}

test "a new meter that's marked twice is asked about, and either answer is one step and is saved" {
  tab = open_marked_late()
  say_it_was_replaced(tab)
  expect credit_asked(tab) == "$80.00"
  before = tab.stored(:local, "household") else panic("it's saved")
  say_it_is_the_same(tab)
  expect_one_new_meter(tab)
  tab.click("Undo")
  expect tab.stored(:local, "household") == before
  tab.click("It's right as it is")
  tab.click("Undo")
  expect tab.stored(:local, "household") == before
  tab.click("Redo")
  tab.reload()
  expect question(tab) == "Your readings agree"
  expect tab.texts(css(".tally li")).last() == "New meters 2" and credit_asked(tab) == "$80.00"
}

test "it's asked about after a changeover too" {
  tab = open_marked_late()
  enter_changeover(tab)
  say_it_is_the_same(tab)
  expect loose_ends(tab) == []
  expect_one_new_meter(tab)
}
