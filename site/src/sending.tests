// The letter, and the other forms that the correction takes.
import csv
import test_tabs { css, open_tab }
import ./browsing {
  cells, open_checked_example, open_empty, open_own_bills, open_records, open_with, opening,
}
import ./rules/helpers { bill, four_bills, reading }

with test_tabs

test "there's no letter while trusted readings contradict each other, or with nothing to correct" {
  tab = open_tab("/")
  tab.click("Letter")
  for answer in ["Change it to 98,742", "Yes, it rolled over", "Yes, it's a new meter"] {
    expect tab.is_visible("Your letter is nearly ready") and tab.count(css(".letter")) == 0
    tab.click(answer)
  }

  expect tab.count(css(".letter")) == 1
  empty = open_empty()
  empty.click("Letter")
  expect empty.count(css(".letter")) == 0 and empty.count(css(".first-steps")) == 1
}

test "the letter asks for the difference, and lists every month and trusted reading" {
  tab = open_checked_example()
  tab.click("See the letter to send")
  expect opening(tab) == [
    "I have checked 12 bills against the meter readings below. Of those bills, 10 were estimated.",
    "You charged $1,530.72 for 7,697 kWh. With the use put in the months when it happened, the total is "
      + "$1,198.81 for 7,429 kWh. Please credit my account with the difference of $331.91, and send me corrected bills.",
  ]
  expect tab.texts(css("#letter-months tbody tr:nth-child(9) td"))
    == ["Jun 4 – Jul 7, 2026", "2,675", "465", "$724.56", "$79.07", "−$645.49"]
  expect tab.texts(css("#letter-months tfoot td"))
    == ["Total", "7,697", "7,429", "$1,530.72", "$1,198.81", "−$331.91"]
  expect cells(tab, "letter-readings", 2)[9..13] == ["2,878", "3,296", "0", "371"]
  expect cells(tab, "letter-readings", 3)[..3] == ["Utility", "Utility", "Customer"]
  expect cells(tab, "letter-readings", 4).filter(it => not it.is_empty())
    == ["First noted as 97,842", "The dial rolled over", "New meter"]
}

test "the letter owns up to what wasn't checked, and to readings that were left out" {
  tab = open_records()
  tab.click("Trust 1,446 on Oct 11, 2026")
  tab.click("Trust 97,214 on Oct 6, 2025")
  tab.click("Letter")
  expect tab.texts(css(".letter .note"))[1..] == [
    "I could not check October 2025, and have left your charges as they are.",
    "The readings cover 2 of the 31 days in September 2026. For the rest I kept that bill's daily average.",
    "I left out 2 readings that I doubt (Oct 6, 2025; Oct 11, 2026).",
  ]
  expect cells(tab, "letter-readings", 1).size == 13
}

test "the letter says that the meter was replaced, even if the new one's first reading is left out" {
  tab = open_records()
  tab.click("Trust 0 on Jul 7, 2026")
  tab.click("Letter")
  expect tab.texts(css("#letter-readings tbody tr"))[10..12]
    == ["Jul 7, 2026 3,296 Utility", "Aug 2, 2026 371 Customer New meter"]
}

test "one turn of the dial is told once, though two readings have been marked with it" {
  tab = open_records()
  tab.click("Trust 418 on Feb 8, 2026")
  tab.click("Yes, it rolled over")
  tab.click("Trust 418 on Feb 8, 2026")
  expect tab.texts(css(".tally li")).has("Rollovers 1")
  tab.click("Letter")
  expect cells(tab, "letter-readings", 4)[5..7] == ["The dial rolled over", ""]
}

test "the letter doesn't say that it kept a daily average that's below zero" {
  bills = [four_bills[0], bill("2026-01-31", "2026-03-02", -100, -10)]
  tab = open_with(bills, [reading("2026-01-01", 1000), reading("2026-02-15", 1450)])
  tab.click("Letter")
  expect cells(tab, "letter-months", 3) == ["300", "150"]
  expect tab.texts(css(".letter .note"))[1]
    == "The readings cover 15 of the 30 days in February 2026. "
      + "For the rest I counted no use, since that bill's figure is below zero."
}

test "a household that was undercharged doesn't ask for a credit" {
  tab = open_records()
  tab.click("Edit the bill for Jun 4 – Jul 7, 2026")
  tab.type("Amount charged", "382.65")
  tab.click("Save")
  expect opening(tab)[1]
    .ends_with("That is $10.00 more than I was charged. Please send me corrected bills.")
}

test "the copied text and the spreadsheet have the letter's figures, and the latest details" {
  tab = open_own_bills()
  tab.click("Letter")
  tab.type("Your name", "Ana Reyes")
  tab.type("Account number", "77-1")
  tab.click("Copy as text")
  lines = (tab.copied() else "").lines()
  expect lines[..2] == ["Ana Reyes", "[your address]"]
  expect lines.has("Account 77-1: correction of bills for Jan 1 – Mar 2, 2026")
  expect lines.has(
    "Total: Billed kWh 600 | Used kWh 600 | Charged $160.00 | Fair charge $60.00 | Correction −$100.00"
  )
  tab.click("Download a spreadsheet")
  expect csv.rows(tab.downloads()[0].text(), ',')[1..].map(row => row.join(",")) == [
    "2026-01-01,2026-01-31,yes,50,300,5.00,30.00,25.00,Readings",
    "2026-01-31,2026-03-02,no,550,300,155.00,30.00,-125.00,Readings",
  ]
}

test "the copied text has the letter's request, all that it owns up to, and its readings" {
  tab = open_records()
  tab.click("Trust 97,214 on Oct 6, 2025")
  tab.click("Letter")
  tab.click("Copy as text")
  lines = (tab.copied() else "").lines()
  paragraphs = tab.texts(css(".letter .opening, .letter .note"))
  expect paragraphs.size == 5 and paragraphs.all(paragraph => lines.has(paragraph))
  expect lines.has("Jul 7, 2026: Reading 0 | Read by Utility | Remarks New meter")
  expect lines.count(line => line.contains("| Read by ")) == 14
}

test "a name that's still being typed is in the letter, ready for the browser's own Print" {
  tab = open_checked_example()
  tab.click("Letter")
  tab.type("Your name", "Ana Reyes")
  expect tab.texts(css(".sender")) == ["Ana Reyes Slip 14, Heron Dock"]
}

test "only the letter is printed" {
  tab = open_checked_example()
  tab.click("Letter")
  others = ["Send it in", "Estimated Bills, Actual Meter", "Rates"]
  expect others.all(text => tab.is_visible(text))
  tab.set_printing(true)
  expect tab.is_visible("Meter readings") and not others.any(text => tab.is_visible(text))
}
