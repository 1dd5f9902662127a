// Bills that the owner has already settled with the utility.
import test_tabs { BrowserTab, css, open_tab }
import time
import ./browsing { cells, open_with, paste_bills }

with test_tabs

const seven: List<Text> = [
  "2026-01-01, 2026-01-31, 1000 A, 1350 A, 350, 55.00",
  "2026-01-31, 2026-03-02, 1350 A, 1450 E, 100, 10.00",
  "2026-03-02, 2026-04-01, 1450 E, 1550 E, 100, 10.00",
  "2026-04-01, 2026-05-01, 1550 E, 2200 A, 650, 205.00",
  "2026-05-01, 2026-05-31, 2200 A, 2300 E, 100, 10.00",
  "2026-05-31, 2026-06-30, 2300 E, 2400 E, 100, 10.00",
  "2026-06-30, 2026-07-30, 2400 E, 3100 A, 700, 230.00",
]

fn open_pasted(lines: [Text]) -> BrowserTab {
  tab = open_with([], [])
  paste_bills(tab, lines)
  tab
}

fn settle(tab: BrowserTab, date: Str) {
  tab.click("Readings & bills")
  tab.type("Settled up to", date)
  tab.click("Set date")
}

fn settled_up_to(tab: BrowserTab) -> Text {
  tab.click("Readings & bills")
  tab.value("Settled up to")
}

// The months that are marked in the list of bills, oldest first.
fn marked(tab: BrowserTab) -> Text {
  tab.click("Readings & bills")
  cells(tab, "bills", 1)
    .filter(it => it.contains("Settled"))
    .map(it => copy it.first_bytes(3))
    .reversed()
    .join(" ")
}

test "a bill that ends on or before the date stays in the list, and is marked" {
  tab = open_pasted(seven)
  expect settled_up_to(tab) == "" and marked(tab) == ""
  (date, months) = each(
    ("2026-01-30", ""),
    ("2026-01-31", "Jan"),
    ("2026-05-01", "Jan Feb Mar Apr"),
    ("2026-05-30", "Jan Feb Mar Apr"),
  )
  settle(tab, date)
  expect marked(tab) == months and cells(tab, "bills", 1).size == 7
}

test "setting, changing and clearing the date are each one step for Undo" {
  tab = open_pasted(seven)
  before = tab.stored(:local, "household")
  settle(tab, "2026-05-01")
  tab.type("Settled up to", "2026-03-01")
  tab.type("Settled up to", "2026-01-31")
  tab.press("enter")
  if each(true, false) { tab.click("Clear date") } else { settle(tab, "") }
  expect tab.value("Settled up to") == "" and tab.stored(:local, "household") == before
  for date in ["2026-01-31", "2026-05-01", ""] {
    tab.click("Undo")
    expect tab.value("Settled up to") == date
  }

  expect tab.stored(:local, "household") == before
}

test "a date after today is refused, and the old one stays" {
  tab = open_pasted(seven)
  settle(tab, "2026-05-01")
  today = time.date(Clock.now())
  (date, refusal) = each(
    ("{today.plus_days(1) else today}", "Choose a date that's no later than today."),
    ("1926-05-01", "Check the year in the date."),
  )
  settle(tab, date)
  expect tab.texts(css("#bills [role=alert]")) == [refusal]
  expect settled_up_to(tab) == "2026-05-01" and marked(tab) == "Jan Feb Mar Apr"
  settle(tab, "{today}")
  expect settled_up_to(tab) == "{today}" and tab.count(css("#bills [role=alert]")) == 0
}

test "a date that the field can't read isn't taken for a blank" {
  tab = open_pasted(seven)
  settle(tab, "2026-05-01")
  settle(tab, "0226-05-01")
  expect tab.count(css("#bills input:invalid")) == 1 and marked(tab) == "Jan Feb Mar Apr"
}

test "the field follows another tab, and setting it keeps that tab's work" {
  tab = open_pasted(seven[..4])
  other = open_tab("/")
  settle(other, "2026-01-31")
  expect tab.value("Settled up to") == "2026-01-31"
  tab.type("Settled up to", "2026-05-01")
  paste_bills(other, seven[4..])
  tab.click("Set date")
  expect marked(other) == "Jan Feb Mar Apr" and cells(other, "bills", 1).size == 7
}

test "a date that's set on the example is enough to be asked about" {
  tab = open_tab("/")
  settle(tab, "2026-07-07")
  tab.click("Start with my own bills")
  expect tab.is_visible("Replace what you've entered?")
}
