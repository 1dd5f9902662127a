// Entering the utility's bills.
import test_tabs { BrowserTab, css }
import ./browsing { cells, fill_bill, headline, open_records, open_with, problem, totals }

with test_tabs

test "bills are listed newest first, as they were sent" {
  tab = open_records()
  expect cells(tab, "bills", 1)[3] == "June 2026 Jun 4 – Jul 7, 2026"
  expect cells(tab, "bills", 2)[2..4] == ["520 kWh estimated", "2,675 kWh actual read"]
  expect cells(tab, "bills", 3)[2..4] == ["$87.75", "$724.56"]
}

test "bills can be entered one after another, each starting where the last ended" {
  tab = open_records()
  tab.click("Add a bill")
  expect tab.value("Start date") == "2026-10-05"
  fill_bill(tab, "2026-11-04", "600", "100")
  expect tab.is_visible("30 days.")
  tab.click("Save and add the next")
  expect tab.value("Start date") == "2026-11-04" and tab.value("Amount charged") == ""
  fill_bill(tab, "2026-12-04", "-50", "-7.25", kind: "Actual")
  tab.double_click("Save")
  expect cells(tab, "bills", 2)[..3]
    == ["-50 kWh actual read", "600 kWh estimated", "555 kWh estimated"]
  expect totals(tab)[..2] == ["$1,623.47", "for 8,247 kWh"]
}

test "a bill that overlaps another, or ends before it starts, is refused and changes nothing" {
  tab = open_records()
  tab.click("Edit the bill for Jun 4 – Jul 7, 2026")
  tab.type("End date", "2026-07-08")
  tab.click("Save")
  expect problem(tab) == "That overlaps the bill for Jul 7 – Aug 5, 2026."
  tab.type("End date", "2026-06-04")
  tab.click("Save")
  expect problem(tab) == "The end date has to be after the start date."
  tab.click("Cancel")
  expect cells(tab, "bills", 1).size == 12 and headline(tab) == "You were overcharged $331.91"
}

test "changing or deleting a bill changes the result" {
  tab = open_records()
  tab.click("Edit the bill for Jun 4 – Jul 7, 2026")
  tab.type("Amount charged", "392.65")
  tab.click("Save")
  expect headline(tab) == "Your bills add up"
  tab.click("Edit the bill for Jun 4 – Jul 7, 2026")
  tab.click("Delete")
  expect headline(tab) == "You were undercharged $313.58" and tab.count(css("dialog")) == 0
}

const read_fields: List<Text> = [
  "Opening read",
  "Kind of opening read",
  "Closing read",
  "Kind of bill",
]

fn reads(tab: BrowserTab) -> List<Text> { read_fields.map(field => tab.value(field)) }

fn start_january(typed: [Str]) -> BrowserTab {
  tab = open_with([], [])
  tab.click("Readings & bills")
  tab.click("Add a bill")
  expect reads(tab) == ["", "", "", ""]
  tab.type("Start date", "2026-01-01")
  tab.type("End date", "2026-01-31")
  tab.type("Amount charged", "55")
  for i, text in typed {
    if not text.is_empty() { tab.type(read_fields[i], text) }
  }

  tab
}

fn refusal(typed: [Str]) -> Text {
  tab = start_january(typed)
  tab.click("Save")
  problem(tab)
}

test "no kind is assumed, and a blank use needs two reads that didn't fall" {
  expect refusal(["1000", "Actual", "1350", ""])
    == "Choose whether the bill is actual or estimated."
  expect refusal(["1000", "", "1350", "Actual"])
    == "Choose whether the opening read is actual or estimated."
  for typed in [["", "", "1350", "Actual"], ["1000", "Actual", "", "Actual"]] {
    expect refusal(typed) == "Enter the use that was billed, or both reads."
  }

  expect refusal(["1000", "Actual", "999", "Actual"])
    == "The number fell, so enter the use that was billed."
  expect refusal(["1000", "Actual", "1000", "Actual"]) == ""
}

test "a bill keeps its reads, and the next one opens on its closing read" {
  (opening_kind, kind) = each(("Actual", "Estimated"), ("Estimated", "Actual"))
  tab = start_january(["1,000", opening_kind, "1350", kind])
  tab.click("Save and add the next")
  expect reads(tab) == ["1350", kind.lower_ascii(), "", ""]
  tab.reload()
  tab.click("Readings & bills")
  tab.click("Edit the bill for Jan 1 – Jan 31, 2026")
  expect reads(tab) == ["1000", opening_kind.lower_ascii(), "1350", kind.lower_ascii()]
  expect tab.value("Use billed (kWh)") == "350"
}

test "an opening read's kind is kept without a number, and goes when its number is emptied" {
  tab = start_january(["", "Estimated", "", "Actual"])
  tab.type("Use billed (kWh)", "350")
  tab.click("Save and add the next")
  expect reads(tab) == ["", "", "", ""]
  tab.click("Cancel")
  tab.click("Edit the bill for Jan 1 – Jan 31, 2026")
  expect reads(tab) == ["", "estimated", "", "actual"]
  for text in ["1000", ""] {
    tab.type("Opening read", text)
    tab.press("tab")
  }

  expect reads(tab) == ["", "", "", "actual"]
}

test "a number that can't be read is never saved as a blank" {
  tab = start_january(["1000", "Actual", "1350", "Actual"])
  tab.type("Use billed (kWh)", "350")
  tab.type(each("Opening read", "Closing read", "Use billed (kWh)"), "13x0")
  before = tab.stored(:local, "household")
  tab.click(each("Save", "Save and add the next"))
  expect tab.stored(:local, "household") == before and tab.value("End date") == "2026-01-31"
}
