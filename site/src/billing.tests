// Entering the utility's bills.
import test_tabs { css }
import ./browsing { cells, fill_bill, headline, open_records, problem, totals }

with test_tabs

test "bills are listed newest first, as they were sent" {
  tab = open_records()
  expect cells(tab, "bills", 1)[3] == "June 2026 Jun 4 – Jul 7, 2026"
  expect cells(tab, "bills", 2)[2..4] == ["520 kWh estimated", "2,675 kWh actual read"]
  expect cells(tab, "bills", 3)[2..4] == ["$87.75", "$724.56"]
}

test "bills can be entered one after another, each starting where the last ended" {
  tab = open_records()
  tab.click("Add a bill")
  expect tab.value("Start date") == "2026-10-05"
  fill_bill(tab, "2026-11-04", "600", "100")
  expect tab.is_visible("30 days.")
  tab.click("Save and add the next")
  expect tab.value("Start date") == "2026-11-04" and tab.value("Amount charged") == ""
  fill_bill(tab, "2026-12-04", "-50", "-7.25")
  tab.click("The utility estimated this bill")
  tab.double_click("Save")
  expect cells(tab, "bills", 2)[..3]
    == ["-50 kWh actual read", "600 kWh estimated", "555 kWh estimated"]
  expect totals(tab)[..2] == ["$1,623.47", "for 8,247 kWh"]
}

test "a bill that overlaps another, or ends before it starts, is refused and changes nothing" {
  tab = open_records()
  tab.click("Edit the bill for Jun 4 – Jul 7, 2026")
  tab.type("End date", "2026-07-08")
  tab.click("Save")
  expect problem(tab) == "That overlaps the bill for Jul 7 – Aug 5, 2026."
  tab.type("End date", "2026-06-04")
  tab.click("Save")
  expect problem(tab) == "The end date has to be after the start date."
  tab.click("Cancel")
  expect cells(tab, "bills", 1).size == 12 and headline(tab) == "You were overcharged $331.91"
}

test "changing or deleting a bill changes the result" {
  tab = open_records()
  tab.click("Edit the bill for Jun 4 – Jul 7, 2026")
  tab.type("Amount charged", "392.65")
  tab.click("Save")
  expect headline(tab) == "Your bills add up"
  tab.click("Edit the bill for Jun 4 – Jul 7, 2026")
  tab.click("Delete")
  expect headline(tab) == "You were undercharged $313.58" and tab.count(css("dialog")) == 0
}
