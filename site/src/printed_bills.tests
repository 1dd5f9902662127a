// Bills that are entered as they're printed, with the meter's reads.
import csv
import test_tabs { BrowserTab, css, open_tab }
import ./browsing {
  add_reading, cells, change_bill, choose, credit_asked, delete, expect_no_total_or_letter,
  fill_bill, headline, left_together, loose_ends, open_backup, open_pasted, open_with, paste_bills,
  problem, question, used,
}
import ./rules/helpers { four_bills, reading }
import ./rules/readings { Reading }

with test_tabs

const four: List<Text> = [
  "2026-01-01, 2026-01-31, 1000 A, 1350 A, 350, 55.00",
  "2026-01-31, 2026-03-02, 1350 A, 1450 E, 100, 10.00",
  "2026-03-02, 2026-04-01, 1450 E, 1550 E, 100, 10.00",
  "2026-04-01, 2026-05-01, 1550 E, 2200 A, , 205.00",
]

test "a paste is one step for Undo, in any order, and bills that are there already are skipped" {
  tab = open_pasted(four)
  billed: List<Text> = [
    "650 kWh actual read",
    "100 kWh estimated",
    "100 kWh estimated",
    "350 kWh actual read",
  ]
  expect cells(tab, "bills", 2) == billed and tab.is_visible("Added 4 bills.")
  pasted = tab.stored(:local, "household")
  tab.click("Undo")
  expect cells(tab, "bills", 2) == [] and tab.is_disabled("Undo")
  paste_bills(tab, four.reversed())
  paste_bills(tab, four)
  expect tab.is_visible("Added 0 bills, and skipped 4 that you had.")
  expect tab.stored(:local, "household") == pasted
}

test "an overlap or a bad line refuses them all, names the line and keeps the text" {
  (was, typed) = each(("2026-03-02", "2026-03-01"), ("1550 E", "1550"), ("1450 E", "1,450 E"))
  lines = four[..2] + [four[2].replace(was, typed), four[3]]
  tab = open_pasted(lines)
  expect problem(tab).starts_with("Line 3: ") and tab.value(css("textarea")) == lines.join("\n")
  expect cells(tab, "bills", 2) == []
}

const january = "Edit the bill for Jan 1 – Jan 31, 2026"

// Oldest first.
fn readings(tab: BrowserTab) -> List<Text> {
  tab.click("Readings & bills")
  (dates, dials) = (cells(tab, "readings", 1), cells(tab, "readings", 2))
  List.filled_by(dates.size, i => "{dials[i]} on {dates[i]}").reversed()
}

const three_reads: List<Text> = [
  "1,000 on Jan 1, 2026 Printed on the bill",
  "1,350 on Jan 31, 2026 Printed on the bill",
  "2,200 on May 1, 2026 Printed on the bill",
]

// It ends on the screen of readings and bills.
fn expect_result(tab: BrowserTab, use: Str, credit: Str) {
  expect used(tab) == use and credit_asked(tab) == credit
  tab.click("Readings & bills")
}

fn expect_as_printed(tab: BrowserTab) {
  expect readings(tab) == three_reads
  expect_result(tab, "350 283 283 284", "$140.00")
}

test "bills alone give an answer, and a reading of one's own refines it" {
  tab = open_pasted(four)
  expect loose_ends(tab) == []
  expect_as_printed(tab)
  tab.click("Undo")
  expect readings(tab) == []
  paste_bills(tab, four.reversed())
  expect_as_printed(tab)
  add_reading(tab, "2026-03-02", "1750")
  expect question(tab) == "Your readings agree"
  expect_result(tab, "350 400 225 225", "$100.00")
  tab.click("Letter")
  expect tab.texts(css("#letter-readings tbody tr"))[1..3]
    == ["Jan 31, 2026 1,350 Utility Printed on the bill", "Mar 2, 2026 1,750 Customer"]
}

test "a line may leave out its reads' numbers, or have thousands commas between tabs" {
  third = each(
    "2026-03-02, 2026-04-01, , e, 100, $10.00",
    four[2].replace(", ", "\t").replace("1450", "1,450"),
  )
  tab = open_pasted(four[..2] + [third, four[3]])
  expect loose_ends(tab) == []
  expect_as_printed(tab)
}

test "a read that's set aside stays so for as long as a bill gives it" {
  tab = open_pasted(four)
  add_reading(tab, "2026-03-02", "1600")
  tab.click("Trust 1,350 on Jan 31, 2026")
  expect_result(tab, "300 300 300 300", "$160.00")
  change_bill(tab, january, "Amount charged", "56.00")
  tab.reload()
  expect_result(tab, "300 300 300 300", "$161.00")
  expect not tab.is_checked("Trust 1,350 on Jan 31, 2026")
  delete(tab, january)
  expect readings(tab) == [three_reads[1], "1,600 on Mar 2, 2026 You", three_reads[2]]
  expect not tab.is_checked("Trust 1,350 on Jan 31, 2026")
  expect_result(tab, "250 300 300", "$140.00")
  tab.click("Undo")
  expect readings(tab)[..2] == three_reads[..2] and tab.is_visible(january)
  tab.click("Letter")
  expect tab.texts(css(".letter .note")).last()
    == "I left out 1 reading that I doubt (Jan 31, 2026)."
}

test "a misread on a bill is put right on that bill" {
  tab = open_pasted(four)
  add_reading(tab, "2026-03-02", "1600")
  change_bill(tab, january, "Closing read", "3150")
  tab.click("Letter")
  expect tab.count(css(".letter")) == 0 and question(tab) == "A misread digit?"
  expect tab.texts(css(".answers button")) == ["Edit the bill", "Set it aside", "Edit"]
  change_bill(tab, "Edit the bill", "Closing read", "1350")
  expect loose_ends(tab) == []
  expect_result(tab, "350 250 300 300", "$140.00")
}

test "a bill's read can be a rollover, and stays one when its number is changed" {
  tab = open_with([], [])
  tab.click("Add a bill")
  tab.type("Start date", "2026-01-01")
  tab.type("End date", "2026-01-31")
  tab.type("Opening read", "9,900")
  tab.type("Kind of opening read", "Actual")
  tab.type("Closing read", "250")
  tab.type("Use billed (kWh)", "350")
  tab.type("Amount charged", "55.00")
  tab.click("Save")
  expect problem(tab) == "Choose whether the bill is actual or estimated."
  fill_bill(tab, "2026-01-31", "", "55.00", kind: "Actual")
  tab.click("Save")
  expect problem(tab) == "The number fell, so enter the use that was billed."
  tab.type("Use billed (kWh)", "350")
  tab.click("Save")
  expect question(tab) == "Did the dial roll over?"
  tab.click("Yes, it rolled over")
  expect loose_ends(tab) == [] and cells(tab, "months", 4) == ["350"]
  expect headline(tab) == "Your bills add up"
  tab.click("Readings & bills")
  tab.click(january)
  tab.type("Closing read", "260")
  fill_bill(tab, "2026-01-31", "360", "60.00", kind: "Actual")
  tab.click("Save")
  expect readings(tab)[1] == "260 rolled over on Jan 31, 2026 Printed on the bill"
  expect question(tab) == "Your readings agree" and headline(tab) == "Your bills add up"
}

test "a utility's reading that was entered stands for the bill's, and outlasts it" {
  entry = Reading { ..reading("2026-01-31", 1350), reader: :utility, is_trusted: false }
  tab = open_with([], [entry, reading("2026-03-02", 1600)])
  (entries, saved) = (readings(tab), tab.stored(:local, "household"))
  paste_bills(tab, four)
  expect readings(tab) == [three_reads[0]] + entries + [three_reads[2]]
  expect not tab.is_checked("Trust 1,350 on Jan 31, 2026")
  expect_result(tab, "300 300 300 300", "$160.00")
  for _ in four {
    delete(tab, tab.attribute(css("#bills tbody tr:first-child button"), "aria-label") else "")
  }

  expect readings(tab) == entries and tab.stored(:local, "household") == saved
}

test "a read's own form only marks it, and leads to the bill whose number it has" {
  tab = open_pasted([four[0].replace("1350 A", "A")] + four[1..])
  tab.click("Edit 1,350 on Jan 31, 2026")
  expect tab.count(css("dialog input")) == 0
  expect tab.texts(css("dialog footer button")) == ["Edit the bill", "Cancel", "Save"]
  tab.type("Since the reading before", "The meter was replaced")
  tab.click("Save")
  expect readings(tab)[1] == "1,350 new meter on Jan 31, 2026 Printed on the bill"
  tab.click("Edit 1,350 on Jan 31, 2026")
  tab.click("Edit the bill")
  expect tab.value("Start date") == "2026-01-31"
}

test "a read's form is refused if another tab has changed its number or deleted its bill" {
  tab = open_pasted(four[..1])
  other = open_tab("/")
  other.click("Readings & bills")
  tab.click("Edit 1,350 on Jan 31, 2026")
  if each(true, false) {
    delete(other, january)
  } else {
    change_bill(other, january, "Closing read", "1351")
  }

  theirs = other.stored(:local, "household")
  tab.type("Since the reading before", "The meter was replaced")
  tab.click("Save")
  expect problem(tab).starts_with("That was changed in another tab.")
  expect tab.stored(:local, "household") == theirs
}

test "a changeover between two bills' reads moves the new meter's mark, and keeps a rollover" {
  tab = open_pasted([
    "2026-01-01, 2026-01-31, 9900 A, 250 A, 350, 55.00",
    "2026-01-31, 2026-03-02, 250 A, 100 A, 100, 10.00",
  ])
  tab.click("Yes, it rolled over")
  tab.click("Yes, it's a new meter")
  tab.click("Fair total")
  tab.click("Enter the changeover")
  tab.type("Replaced on", each("2026-01-31", "2026-02-10"))
  tab.type("Old meter's last reading", "250")
  tab.click("Save")
  expect headline(tab) == "Your bills add up" and cells(tab, "months", 4) == ["350", "100"]
  expect readings(tab).last() == "100 on Mar 2, 2026 Printed on the bill"
}

test "a backup keeps the reads, and their trust" {
  tab = open_pasted(four)
  tab.click("Trust 1,350 on Jan 31, 2026")
  choose(tab, "Save a backup")
  other = open_tab("/", browser: "laptop")
  open_backup(other, tab.downloads()[0].text())
  expect readings(other) == three_reads and not other.is_checked("Trust 1,350 on Jan 31, 2026")
}

test "records and backups from before bills had reads open with the same figures" {
  own = [reading("2026-01-01", 1000), reading("2026-05-01", 2200)]
  saved = open_with(four_bills, own).stored(:local, "household") else ""
  older = saved.replace(`,"standings":[]`, "")
  expect not ["standings", "opening", "closing"].any(word => older.contains(word))
  tab = open_tab("/", browser: "laptop")
  if each(true, false) {
    open_backup(tab, older)
  } else {
    tab.store(:local, "household", older)
    tab.reload()
  }

  expect readings(tab) == ["1,000 on Jan 1, 2026 You", "2,200 on May 1, 2026 You"]
  expect_result(tab, "300 300 300 300", "$160.00")
}

test "a first bill that opens on an estimate isn't corrected until the bills before it are there" {
  tab = open_with([], [reading("2026-04-01", 1900)])
  paste_bills(tab, four[3..])
  missing = "opens on an estimate, so earlier bills are missing."
  expect_no_total_or_letter(tab, ["April 2026 {missing} April 2026 is {left_together}"])
  tab.click("Add the bill that ends on Apr 1, 2026")
  expect (tab.value("Start date"), tab.value("End date")) == ("", "2026-04-01")
  tab.click("Cancel")
  paste_bills(tab, four[2..3])
  expect_no_total_or_letter(tab, [
    "Mar 2 – Apr 1, 2026 is before your first trusted reading, so that period shares what's left "
      + "of the use billed up to the actual read. Is there an actual read on an earlier bill?",
    "March 2026 {missing} March 2026 to April 2026 are {left_together}",
  ])
  expect tab.is_visible("Add the bill that ends on Mar 2, 2026")
  paste_bills(tab, four[1..2])
  expect_result(tab, "275 275 300", "$140.00")
}

test "a later run is still corrected, and the page, the letter and the spreadsheet say why the first isn't" {
  tab = open_with([], [reading("2026-04-01", 1900)])
  paste_bills(tab, [four[3], "2026-05-01, 2026-05-31, 2200 A, 2500 A, , 35.00"])
  why = "the first bill opens on an estimate, so earlier bills are missing"
  tab.click("Fair total")
  expect headline(tab) == "You were overcharged $5.00"
  expect cells(tab, "months", 2) == ["Left as billed: {why}", "Readings"]
  tab.click("Letter")
  note = tab.texts(css(".letter .note"))[1]
  expect note.starts_with("I could not check April 2026, ") and note.ends_with(", but {why}.")
  tab.click("Download a spreadsheet")
  expect csv.rows(tab.downloads()[0].text(), ',')[1][6..]
    == ["205.00", "0.00", "Left as billed: {why}"]
}

test "an estimate that's in no run is corrected by itself, even if it opens on one" {
  tab = open_with([], [reading("2026-03-02", 1600), reading("2026-04-01", 1900)])
  paste_bills(tab, four[2..3])
  expect loose_ends(tab) == ["March 2026 opens on an estimate, so earlier bills are missing."]
  expect headline(tab) == "You were undercharged $20.00"
}

test "a read that another bill calls estimated stops counting, and a loose end says so" {
  tab = open_pasted([four[3].replace("1550 E", "1550 A")])
  expect readings(tab) == ["1,550 on Apr 1, 2026 Printed on the bill", three_reads[2]]
  expect headline(tab) == "Your bills add up"
  paste_bills(tab, four[..3])
  expect_as_printed(tab)
  expect loose_ends(tab) == [
    "March 2026 and April 2026 disagree on the kind of their shared read on Apr 1, 2026. "
      + "March 2026 calls it estimated, so it doesn't count as a reading.",
  ]
  change_bill(tab, "Edit April 2026", "Kind of opening read", "Estimated")
  expect loose_ends(tab) == []
}

test "two numbers for one read count as the earlier bill's, and don't hold the letter" {
  tab = open_pasted(four)
  change_bill(tab, "Edit the bill for Jan 31 – Mar 2, 2026", "Opening read", "1,305")
  expect_as_printed(tab)
  expect loose_ends(tab) == [
    "January 2026 and February 2026 disagree on the number of their shared read on Jan 31, 2026. "
      + "One closes on 1,350, and the next opens on 1,305.",
    "The reads for February 2026 differ by 145 kWh, but 100 kWh were billed.",
  ]
  change_bill(tab, css("#loose-ends li:last-child button"), "Opening read", "1,350")
  expect loose_ends(tab) == []
}

test "bills that disagree on both have one loose end, even before there's a total" {
  tab = open_pasted([four[0].replace("1000 A", ""), four[1].replace("1350 A", "1450 E")])
  expect loose_ends(tab) == [
    "January 2026 and February 2026 disagree on the number and kind of their shared read on Jan 31, 2026. "
      + "One closes on 1,350, and the next opens on 1,450. "
      + "February 2026 calls it estimated, so it doesn't count as a reading.",
    "The reads for February 2026 differ by 0 kWh, but 100 kWh were billed.",
  ]
}
