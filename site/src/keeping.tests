// Starting afresh, and not losing what's been entered.
import test_tabs { css, open_tab }
import ./browsing {
  add_reading, choose, delete, headline, open_checked_example, open_empty, open_own_bills,
  open_records, open_with, problem, totals,
}
import ./rules/helpers { four_bills, reading }

with test_tabs

test "every screen says what to do when there's nothing in it" {
  tab = open_empty()
  expect headline(tab) == "What should your bills have been?"
  expect tab.texts(css(".first-steps h2")) == ["Your readings", "The bills", "The rates"]
  tab.click("Readings & bills")
  expect tab.is_visible("No readings yet. Any two will make a start.")
  expect tab.is_visible("Add two readings or a bill, and they'll be drawn here.")
  tab.click("Rates")
  expect tab.is_visible("No rates yet. Start with the one on your earliest bill.")
}

test "a household's own readings, bills and rate give its fair total, and outlast a reload" {
  tab = open_own_bills()
  tab.reload()
  expect headline(tab) == "You were overcharged $100.00"
  expect totals(tab) == ["$160.00", "for 600 kWh", "$60.00", "for 600 kWh"]
  expect tab.count(css(".first-steps, .example-note")) == 0
}

test "the page asks before it replaces someone's own entries, and the keys undo that" {
  tab = open_own_bills()
  choose(tab, "Show the example")
  tab.click("Cancel")
  expect headline(tab) == "You were overcharged $100.00"
  choose(tab, "Show the example")
  tab.click("Replace")
  expect headline(tab) == "You were probably overcharged $331.91"
  tab.press("ctrl+z")
  expect headline(tab) == "You were overcharged $100.00"
  tab.press("ctrl+shift+z")
  expect tab.count(css(".example-note")) == 1
}

test "a backup brings everything to another browser" {
  tab = open_checked_example()
  choose(tab, "Save a backup")
  other = open_tab("/", browser: "laptop")
  other.add_file("mine.json", "application/json", tab.downloads()[0].body)
  choose(other, "Open a backup…")
  other.drop_files(css(".drop-zone"), ["mine.json"])
  expect headline(other) == "You were overcharged $331.91"
  expect other.stored(:local, "household") == tab.stored(:local, "household")
}

test "a backup whose bills overlap is refused" {
  tab = open_checked_example()
  choose(tab, "Save a backup")
  damaged = tab.downloads()[0].text().replace(`"to":20397`, `"to":20398`)
  tab.add_file("damaged.json", "application/json", damaged.bytes)
  choose(tab, "Open a backup…")
  tab.drop_files(css(".drop-zone"), ["damaged.json"])
  expect problem(tab) == "That isn't a backup from this page, or it's been damaged."
}

test "saved data that can't be read isn't passed over in silence" {
  tab = open_tab("/")
  tab.store(:local, "household", "nonsense")
  tab.reload()
  expect tab.has_text(css("main > .alert"), "can't be read")
}

test "one reading of someone's own, added to the example, is enough to be asked about" {
  tab = open_tab("/")
  tab.click("Readings & bills")
  add_reading(tab, "2026-11-01", "1820")
  tab.click("Start with my own bills")
  expect tab.is_visible("Replace what you've entered?")
}

test "a note that's added to the example is enough to be asked about" {
  tab = open_records()
  tab.click("Edit 874 on Sep 6, 2026")
  tab.type("Note", "Gate code is 4417")
  tab.click("Save")
  tab.click("Start with my own bills")
  expect tab.is_visible("Replace what you've entered?")
}

type Meanwhile = switch_trust | undo | redo | switch_in_another_tab
type FewSteps = List<Meanwhile> where it.size <= 4

test "whatever comes between, taking back a deletion restores the records or changes nothing" (
  steps: FewSteps,
) {
  set_time_limit(120s)
  tab = open_with(four_bills, [reading("2026-01-01", 1000), reading("2026-05-01", 2200)])
  other = open_tab("/")
  for each in [tab, other] { each.click("Readings & bills") }
  before = tab.stored(:local, "household")
  delete(tab, "Edit the bill for Jan 1 – Jan 31, 2026")
  deleted = tab.stored(:local, "household")
  for step in steps {
    match step {
      :switch_trust => tab.click("Trust 1,000 on Jan 1, 2026")
      :undo => tab.press("ctrl+z")
      :redo => tab.press("ctrl+shift+z")
      :switch_in_another_tab => other.click("Trust 1,000 on Jan 1, 2026")
    }
  }

  latest = tab.stored(:local, "household")
  tab.click("Take it back")
  expect tab.stored(:local, "household") == if latest == deleted { before } else { latest }
}

test "every field outside a form saves as it's typed in, and each visit to it is one step to undo" {
  tab = open_own_bills()
  tab.click("Letter")
  expect tab.count(css("main input")) == 4
  field = css("main label:nth-of-type({each(1..=4)}) input")
  tab.type(field, "First try")
  tab.press("tab")
  tab.type(field, "Second try")
  if each(true, false) {
    tab.reload()
    tab.click("Letter")
    expect tab.value(field) == "Second try"
  } else {
    for left in ["First try", ""] {
      tab.click("Undo")
      expect tab.value(field) == left
    }
  }
}
