// A form is open in one tab while the records change in another.
import test_tabs { BrowserTab }
import ./browsing { add_reading, cells, delete, open_with, problem }
import ./rules/helpers { four_bills, reading }

with test_tabs

const changed = "That was changed in another tab. Cancel, and open it again."

fn open_twice(screen: Str) -> (BrowserTab, BrowserTab) {
  tab = open_with(four_bills, [reading("2026-01-01", 1000), reading("2026-05-01", 2200)])
  other = test_tabs.open_tab("/")
  for each in [tab, other] { each.click(screen) }
  (tab, other)
}

test "saving a reading that's been deleted doesn't erase the one that was entered next" {
  (tab, other) = open_twice("Readings & bills")
  tab.click("Edit 2,200 on May 1, 2026")
  delete(other, "Edit 2,200 on May 1, 2026")
  add_reading(other, "2026-06-01", "2500")
  tab.click("Save")
  expect cells(other, "readings", 2) == ["2,500", "1,000"] and problem(tab) == changed
}
