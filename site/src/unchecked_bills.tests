// What the headline and the letter say when some bills are left as sent.
import test_tabs { BrowserTab, css, role }
import ./browsing { delete, headline, open_records, open_with, opening, totals }
import ./rules/bills { Bill }
import ./rules/helpers { four_bills, reading }

with test_tabs

const steady = [reading("2026-01-01", 1000), reading("2026-05-01", 2200)]
const without_march = four_bills[..2] + four_bills[3..]

// The drop in March makes the total a preview.
const with_misread = steady[..] + [reading("2026-01-31", 1300), reading("2026-03-02", 1060)]

fn under_headline(tab: BrowserTab) -> List<Text> { tab.texts(css(".verdict h2 + p")) }

fn expect_no_word_of_unchecked_bills(tab: BrowserTab) {
  expect not tab.screen().contains("couldn't be checked")
  tab.click("Letter")
  expect not tab.screen().contains("could not check") and not tab.screen().contains("could check")
}

test "bills that were left as sent aren't said to add up, or to have been checked" {
  tab = open_with(four_bills, steady)
  tab.click("Readings & bills")
  delete(tab, "Edit the bill for Mar 2 – Apr 1, 2026")
  expect headline(tab) == "2 of your 3 bills couldn't be checked" and under_headline(tab) == []
  expect totals(tab) == ["$270.00", "for 1,100 kWh", "$270.00", "for 1,100 kWh"]
  expect opening(tab) == [
    "I have checked 1 of 3 bills against the meter readings below. Of the 3, 1 was estimated.",
    "You charged $270.00 for 1,100 kWh. With the use put in the months when it happened, the total is "
      + "$270.00 for 1,100 kWh. The total for the bills that I could check is unchanged, "
      + "but please add these readings to my account.",
  ]
  tab.click("Undo")
  expect headline(tab) == "You were overcharged $160.00"
  expect opening(tab)[0]
    == "I have checked 4 bills against the meter readings below. Of those bills, 2 were estimated."
  expect_no_word_of_unchecked_bills(tab)
}

test "bills add up when all of them were checked and there's nothing to correct" {
  tab = open_with(four_bills[..1], steady)
  expect headline(tab) == "Your bills add up"
  expect opening(tab)[0] == "I have checked 1 bill against the meter readings below."
  expect opening(tab)[1]
    .ends_with(". The total is unchanged, but please add these readings to my account.")
  expect_no_word_of_unchecked_bills(tab)
}

test "a bill with no readings is unchecked" {
  tab = open_with(four_bills, [steady[0], reading("2026-01-31", 1300)])
  expect headline(tab) == "3 of your 4 bills couldn't be checked"
}

test "a bill with no rate is unchecked, and a letter with no estimates doesn't count them" {
  actual = [four_bills[0], Bill { ..four_bills[1], units: 300, charged: 30, is_estimated: false }]
  tab = open_with(actual, steady, rate_from: "2026-01-31")
  expect headline(tab) == "1 of your 2 bills couldn't be checked"
  expect opening(tab)[0] == "I have checked 1 of 2 bills against the meter readings below."
}

test "with a correction, the count of unchecked bills is under the headline on every screen" {
  tab = open_with(four_bills, [reading("2026-04-01", 1900), steady[1]])
  for screen in ["Fair total", "Readings & bills", "Rates", "Letter"] {
    tab.click(role(:tab, screen))
    expect headline(tab) == "You were overcharged $160.00"
    expect under_headline(tab) == ["1 of your 4 bills couldn't be checked"]
  }
}

test "a bill that only gets a share of an actual read is checked" {
  tab = open_with(four_bills, [steady[0], reading("2026-03-02", 1600)])
  expect headline(tab) == "You were overcharged $160.00"
  expect_no_word_of_unchecked_bills(tab)
}

test "a partly measured estimate after the last actual bill is checked" {
  tab = open_with(four_bills[..2], [steady[0], reading("2026-02-15", 1450)])
  expect headline(tab) == "You were undercharged $10.00"
  expect_no_word_of_unchecked_bills(tab)
}

test "a preview only says that bills probably add up if all of them were checked" {
  expect headline(open_with(four_bills[..1], with_misread)) == "Your bills probably add up"
  tab = open_with(without_march, with_misread)
  expect headline(tab) == "2 of your 3 bills couldn't be checked"
  expect tab.has_text(css(".verdict"), "A preview")
}

test "a preview with a correction has the count under it" {
  tab = open_with(four_bills, with_misread, rate_from: "2026-01-31")
  expect headline(tab) == "You were probably overcharged $160.00"
  expect under_headline(tab) == ["1 of your 4 bills couldn't be checked"]
}

test "with no total, nothing is counted" {
  tab = open_with(without_march[1..], steady)
  expect headline(tab) == "What should your bills have been?"
  expect_no_word_of_unchecked_bills(tab)
}

test "the letter's count of estimates is of all the bills, checked or not" {
  tab = open_records()
  delete(tab, "Edit the bill for Dec 5, 2025 – Jan 6, 2026")
  expect headline(tab) == "You were overcharged $43.34"
  expect under_headline(tab) == ["7 of your 11 bills couldn't be checked"]
  expect opening(tab)[0]
    == "I have checked 4 of 11 bills against the meter readings below. Of the 11, 9 were estimated."
}
