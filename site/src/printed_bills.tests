// Bills that are entered as they're printed, with the meter's reads.
import test_tabs { BrowserTab, css }
import ./browsing { cells, open_with, paste_bills, problem }

with test_tabs

const four: List<Text> = [
  "2026-01-01, 2026-01-31, 1000 A, 1350 A, 350, 55.00",
  "2026-01-31, 2026-03-02, 1350 A, 1450 E, 100, 10.00",
  "2026-03-02, 2026-04-01, 1450 E, 1550 E, 100, 10.00",
  "2026-04-01, 2026-05-01, 1550 E, 2200 A, , 205.00",
]

fn open_pasted(lines: [Text]) -> BrowserTab {
  tab = open_with([], [])
  paste_bills(tab, lines)
  tab
}

test "a paste is one step for Undo, in any order, and bills that are there already are skipped" {
  tab = open_pasted(four)
  billed: List<Text> = [
    "650 kWh actual read",
    "100 kWh estimated",
    "100 kWh estimated",
    "350 kWh actual read",
  ]
  expect cells(tab, "bills", 2) == billed and tab.is_visible("Added 4 bills.")
  pasted = tab.stored(:local, "household")
  tab.click("Undo")
  expect cells(tab, "bills", 2) == [] and tab.is_disabled("Undo")
  paste_bills(tab, four.reversed())
  paste_bills(tab, four)
  expect tab.is_visible("Added 0 bills, and skipped 4 that you had.")
  expect tab.stored(:local, "household") == pasted
}

test "an overlap or a bad line refuses them all, names the line and keeps the text" {
  (was, typed) = each(("2026-03-02", "2026-03-01"), ("1550 E", "1550"), ("1450 E", "1,450 E"))
  lines = four[..2] + [four[2].replace(was, typed), four[3]]
  tab = open_pasted(lines)
  expect problem(tab).starts_with("Line 3: ") and tab.value(css("textarea")) == lines.join("\n")
  expect cells(tab, "bills", 2) == []
}
