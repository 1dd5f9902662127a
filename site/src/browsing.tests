// What the page tests share.
import json
import test_tabs { BrowserTab, css, open_tab }
import ./rules/bills { Bill }
import ./rules/days { on }
import ./rules/helpers { bills_of, rates_of }
import ./rules/household { Household }
import ./rules/rates { Block, Rate }
import ./rules/readings { Reading }

pub fn headline(tab: BrowserTab) -> Text { tab.texts(css(".verdict h2")).join("") }

pub fn totals(tab: BrowserTab) -> List<Text> { tab.texts(css(".verdict dd")) }

// One column of a table, counting from 1.
pub fn cells(tab: BrowserTab, table: Str, column: Int) -> List<Text> {
  tab.texts(css("#{table} tbody tr > :nth-child({column})"))
}

pub fn question(tab: BrowserTab) -> Text { tab.texts(css("#questions h2")).join("") }

// Those on the screen that's open, which may be the letter's.
pub fn loose_ends_here(tab: BrowserTab) -> List<Text> { tab.texts(css("#loose-ends p")) }

// Goes to the first screen, and reads its loose ends.
pub fn loose_ends(tab: BrowserTab) -> List<Text> {
  tab.click("Fair total")
  loose_ends_here(tab)
}

pub fn loose_end_buttons(tab: BrowserTab) -> List<Text> { tab.texts(css("#loose-ends button")) }

// How a loose end about an incomplete run goes on, after naming its bills.
pub const left_together =
  "left as sent, since an actual bill and any estimates before it are only corrected together."

// The example, with its three suggestions taken.
pub fn open_checked_example() -> BrowserTab {
  tab = open_tab("/")
  for answer in ["Change it to 98,742", "Yes, it rolled over", "Yes, it's a new meter"] {
    tab.click(answer)
  }

  tab
}

// A percentage in an element's own style, such as its height.
pub fn percent(tab: BrowserTab, target: Str, property: Str) -> F64 {
  style = tab.attribute(target, "style") else panic("it has no style")
  rest = style.cut_text("{property}:").1 else panic("its style doesn't set that")
  rest.cut('%').0.trim().to_float() else panic("that isn't a percentage")
}

pub fn add_reading(tab: BrowserTab, date: Str, dial: Str) {
  tab.click("Add a reading")
  tab.type("Date", date)
  tab.type("The meter showed", dial)
  tab.click("Save")
}

pub fn delete(tab: BrowserTab, edit_button: Str) {
  tab.click(edit_button)
  tab.click("Delete")
}

pub fn problem(tab: BrowserTab) -> Text { tab.texts(css("dialog [role=alert]")).join("") }

pub fn open_records() -> BrowserTab {
  tab = open_checked_example()
  tab.click("Readings & bills")
  tab
}

// Fills in the open form, apart from the start date.
pub fn fill_bill(tab: BrowserTab, end: Str, units: Str, charged: Str, kind: Str = "Estimated") {
  tab.type("End date", end)
  tab.type("Kind of bill", kind)
  tab.type("Use billed (kWh)", units)
  tab.type("Amount charged", charged)
}

// Opens a bill's form with `button`, and saves it with one field changed.
pub fn change_bill(tab: BrowserTab, button: Str, field: Str, text: Str) {
  tab.click(button)
  tab.type(field, text)
  tab.click("Save")
}

pub fn settle(tab: BrowserTab, date: Str) {
  tab.click("Readings & bills")
  tab.type("Settled up to", date)
  tab.click("Set date")
}

pub fn open_empty() -> BrowserTab {
  tab = open_tab("/")
  tab.click("Start with my own bills")
  tab
}

// Two bills of 30 days. The first guessed 50 of 300 kWh, and the second caught up. The first 300
// kWh of a bill cost 10 cents each, and the rest cost 50.
pub fn open_own_bills() -> BrowserTab {
  tab = open_empty()
  add_reading(tab, "2026-01-01", "1000")
  add_reading(tab, "2026-03-02", "1600")
  tab.click("Add a bill")
  tab.type("Start date", "2026-01-01")
  fill_bill(tab, "2026-01-31", "50", "5")
  tab.click("Save and add the next")
  fill_bill(tab, "2026-03-02", "550", "155", kind: "Actual")
  tab.click("Save")
  tab.click("Add a rate")
  tab.type("Price of tier 1", "0.10")
  tab.click("Add a tier")
  tab.type("Use in tier 1", "300")
  tab.type("Price of tier 2", "0.50")
  tab.click("Save")
  tab
}

// A bill's first 300 kWh cost 10 cents each, and the rest cost 50.
pub fn open_with(bills: [Bill], readings: [Reading], rate_from: Str = "2026-01-01") -> BrowserTab {
  rate = Rate { from: on(rate_from), blocks: [Block { size: 300, price: 0.10 }], top_price: 0.50 }
  var household = Household { ..Household.empty(), bills: bills_of(bills), rates: rates_of([rate]) }
  for each in readings { household.readings.add(each) }
  tab = open_tab("/")
  tab.store(:local, "household", json.encode(household))
  tab.reload()
  tab
}

pub fn choose(tab: BrowserTab, item: Str) {
  tab.click("More")
  tab.click(item)
}

pub fn paste_bills(tab: BrowserTab, lines: [Text]) {
  tab.click("Readings & bills")
  tab.click(css("#bills button", text: "Paste a list"))
  tab.paste(css("textarea"), lines.join("\n"))
  tab.click("Save")
}

pub fn open_backup(tab: BrowserTab, text: Str) {
  tab.add_file("mine.json", "application/json", text.bytes)
  choose(tab, "Open a backup…")
  tab.drop_files(css(".drop-zone"), ["mine.json"])
}

// It ends on the screen of readings and bills, with those pasted.
pub fn open_pasted(lines: [Text]) -> BrowserTab {
  tab = open_with([], [])
  paste_bills(tab, lines)
  tab
}

// Goes to the first screen, and reads each bill's use.
pub fn used(tab: BrowserTab) -> Text {
  tab.click("Fair total")
  cells(tab, "months", 4).join(" ")
}

// Goes to the letter, and reads its first two paragraphs. There are none without a letter.
pub fn opening(tab: BrowserTab) -> List<Text> {
  tab.click("Letter")
  tab.texts(css(".letter .opening"))
}

// Goes to the letter, and reads the credit that it asks for.
pub fn credit_asked(tab: BrowserTab) -> Text? {
  request = try opening(tab).get(1)
  (try request.cut_text("credit my account with the difference of ").1).cut_text(", ").0
}

// The first screen and the letter's both give the reasons, as their only loose ends.
pub fn expect_no_total_or_letter(tab: BrowserTab, reasons: [Text]) {
  expect loose_ends(tab) == reasons
  expect headline(tab) == "What should your bills have been?" and totals(tab) == []
  tab.click("Letter")
  expect tab.count(css(".letter")) == 0 and loose_ends_here(tab) == reasons
}

// Two actual bills and three low estimates, for a meter that turns 10 kWh a day.
pub const gate_bills: List<Text> = [
  "2026-01-01, 2026-01-31, 41000 A, 41300 A, 300, 30.00",
  "2026-01-31, 2026-03-02, 41300 A, 41600 A, 300, 30.00",
  "2026-03-02, 2026-04-01, 41600 A, 41700 E, 100, 10.00",
  "2026-04-01, 2026-05-01, 41700 E, 41800 E, 100, 10.00",
  "2026-05-01, 2026-05-31, 41800 E, 41900 E, 100, 10.00",
]

pub const catch_up: List<Text> = ["2026-05-31, 2026-06-30, 41900 E, 42800 A, 900, 330.00"]

pub fn paste_readings(tab: BrowserTab, lines: [Text]) {
  tab.click("Readings & bills")
  tab.click(css("#readings button", text: "Paste a list"))
  tab.paste(css("textarea"), lines.join("\n"))
  tab.click("Save")
}
