// Bills that the owner has already settled with the utility.
import csv
import test_tabs { BrowserTab, css, open_tab }
import time
import ./browsing {
  add_reading, cells, change_bill, choose, credit_asked, delete, headline, left_together,
  loose_end_buttons, loose_ends, open_backup, open_pasted, open_with, opening, paste_bills, settle,
  totals, used,
}

with test_tabs

const seven: List<Text> = [
  "2026-01-01, 2026-01-31, 1000 A, 1350 A, 350, 55.00",
  "2026-01-31, 2026-03-02, 1350 A, 1450 E, 100, 10.00",
  "2026-03-02, 2026-04-01, 1450 E, 1550 E, 100, 10.00",
  "2026-04-01, 2026-05-01, 1550 E, 2200 A, 650, 205.00",
  "2026-05-01, 2026-05-31, 2200 A, 2300 E, 100, 10.00",
  "2026-05-31, 2026-06-30, 2300 E, 2400 E, 100, 10.00",
  "2026-06-30, 2026-07-30, 2400 E, 3100 A, 700, 230.00",
]

fn settled_up_to(tab: BrowserTab) -> Text {
  tab.click("Readings & bills")
  tab.value("Settled up to")
}

// The months that are marked in the list of bills, oldest first.
fn marked(tab: BrowserTab) -> Text {
  tab.click("Readings & bills")
  cells(tab, "bills", 1)
    .filter(it => it.contains("Settled"))
    .map(it => copy it.first_bytes(3))
    .reversed()
    .join(" ")
}

test "a bill that ends on or before the date stays in the list, and is marked" {
  tab = open_pasted(seven)
  expect settled_up_to(tab) == "" and marked(tab) == ""
  (date, months) = each(
    ("2026-01-30", ""),
    ("2026-01-31", "Jan"),
    ("2026-05-01", "Jan Feb Mar Apr"),
    ("2026-05-30", "Jan Feb Mar Apr"),
  )
  settle(tab, date)
  expect marked(tab) == months and cells(tab, "bills", 1).size == 7
}

test "setting, changing and clearing the date are each one step for Undo" {
  tab = open_pasted(seven)
  before = tab.stored(:local, "household")
  settle(tab, "2026-05-01")
  tab.type("Settled up to", "2026-03-01")
  tab.type("Settled up to", "2026-01-31")
  tab.press("enter")
  if each(true, false) { tab.click("Clear date") } else { settle(tab, "") }
  expect tab.value("Settled up to") == "" and tab.stored(:local, "household") == before
  for date in ["2026-01-31", "2026-05-01", ""] {
    tab.click("Undo")
    expect tab.value("Settled up to") == date
  }

  expect tab.stored(:local, "household") == before
}

test "a date after today is refused, and the old one stays" {
  tab = open_pasted(seven)
  settle(tab, "2026-05-01")
  today = time.date(Clock.now())
  (date, refusal) = each(
    ("{time.date(Clock.now() + 24h)}", "Choose a date that's no later than today."),
    ("1926-05-01", "Check the year in the date."),
  )
  settle(tab, date)
  expect tab.texts(css("#bills [role=alert]")) == [refusal]
  expect settled_up_to(tab) == "2026-05-01" and marked(tab) == "Jan Feb Mar Apr"
  settle(tab, "{today}")
  expect settled_up_to(tab) == "{today}" and tab.count(css("#bills [role=alert]")) == 0
}

test "a date that the field can't read isn't taken for a blank" {
  tab = open_pasted(seven)
  settle(tab, "2026-05-01")
  settle(tab, "0226-05-01")
  expect tab.count(css("#bills input:invalid")) == 1 and marked(tab) == "Jan Feb Mar Apr"
}

test "the field follows another tab, and setting it keeps that tab's work" {
  tab = open_pasted(seven[..4])
  other = open_tab("/")
  settle(other, "2026-01-31")
  expect tab.value("Settled up to") == "2026-01-31"
  tab.type("Settled up to", "2026-05-01")
  paste_bills(other, seven[4..])
  tab.click("Set date")
  expect marked(other) == "Jan Feb Mar Apr" and cells(other, "bills", 1).size == 7
}

test "a date that's set on the example is enough to be asked about" {
  tab = open_tab("/")
  settle(tab, "2026-07-07")
  tab.click("Start with my own bills")
  expect tab.is_visible("Replace what you've entered?")
}

fn settled_count(tab: BrowserTab) -> List<Text> { tab.texts(css(".verdict h2 ~ .settled")) }

fn spreadsheet(tab: BrowserTab) -> List<Text> {
  tab.click("Letter")
  tab.click("Download a spreadsheet")
  csv.rows(tab.downloads()[0].text(), ',')[1..].map(row => row.join(" "))
}

fn expect_nothing_settled(tab: BrowserTab) {
  expect credit_asked(tab) == "$300.00" and not tab.screen().contains("settled")
}

test "settled bills are left out of the headline, the months, the letter and the spreadsheet" {
  tab = open_pasted(seven)
  expect_nothing_settled(tab)
  settle(tab, each("2026-05-01", "2026-05-30"))
  expect headline(tab) == "You were overcharged $160.00"
  expect settled_count(tab) == ["4 earlier bills are settled"]
  expect tab.texts(css(".verdict .eyebrow")) == ["3 bills, May 1 – Jul 30, 2026"]
  expect totals(tab) == ["$250.00", "for 900 kWh", "$90.00", "for 900 kWh"]
  expect used(tab) == "300 300 300" and loose_ends(tab) == []
  expect tab.texts(css("#months tbody button")) == ["May 2026", "June 2026", "July 2026"]
  expect tab.count(css("#tiers .pair")) == 3
  expect spreadsheet(tab) == [
    "2026-05-01 2026-05-31 yes 100 300 10.00 30.00 20.00 Readings",
    "2026-05-31 2026-06-30 yes 100 300 10.00 30.00 20.00 Readings",
    "2026-06-30 2026-07-30 no 700 300 230.00 30.00 -200.00 Readings",
  ]
  expect tab.texts(css(".letter h2"))[0].ends_with("correction of bills for May 1 – Jul 30, 2026")
  expect opening(tab)[0]
    == "I have checked 3 bills against the meter readings below. Of those bills, 2 were estimated. "
      + "This letter leaves out the bills up to May 1, 2026, which are settled."
  expect credit_asked(tab) == "$160.00" and cells(tab, "letter-months", 3) == ["300", "300", "300"]
  tab.click("Undo")
  expect_nothing_settled(tab)
}

test "nothing speaks of settled bills until one ends on or before the date" {
  tab = open_pasted(seven)
  settle(tab, "2026-01-30")
  expect_nothing_settled(tab)
  settle(tab, "2026-01-31")
  expect settled_count(tab) == ["1 earlier bill is settled"]
  expect totals(tab) == ["$475.00", "for 1,750 kWh", "$175.00", "for 1,750 kWh"]
}

test "a settled bill's reads still count, and the letter lists every reading" {
  tab = open_pasted(seven)
  settle(tab, "2026-05-01")
  change_bill(tab, "Edit the bill for May 1 – May 31, 2026", "Opening read", "")
  add_reading(tab, "2026-05-31", "2600")
  expect cells(tab, "readings", 1).has("May 1, 2026 Printed on the bill")
  expect used(tab) == "400 250 250" and credit_asked(tab) == "$120.00"
  expect tab.texts(css("#letter-readings tbody tr")) == [
    "Jan 1, 2026 1,000 Utility Printed on the bill",
    "Jan 31, 2026 1,350 Utility Printed on the bill",
    "May 1, 2026 2,200 Utility Printed on the bill",
    "May 31, 2026 2,600 Customer",
    "Jul 30, 2026 3,100 Utility Printed on the bill",
  ]
}

test "a settled bill can be edited, and its charge counts only once the date is cleared" {
  tab = open_pasted(seven)
  settle(tab, "2026-05-01")
  change_bill(tab, "Edit the bill for Jan 1 – Jan 31, 2026", "Amount charged", "75.00")
  expect loose_ends(tab) == [] and credit_asked(tab) == "$160.00"
  tab.click("Readings & bills")
  tab.click("Clear date")
  expect credit_asked(tab) == "$320.00"
  expect loose_ends(tab).map(it => copy it.cut_text(". ").0)
    == ["At your rates, the 350 kWh billed for January 2026 would cost $55.00, not $75.00"]
}

test "a settled bill's use isn't compared with its reads" {
  tab = open_pasted(seven)
  change_bill(tab, "Edit the bill for Jan 1 – Jan 31, 2026", "Use billed (kWh)", "351")
  expect loose_ends(tab)
    .has("The reads for January 2026 differ by 350 kWh, but 351 kWh were billed.")
  settle(tab, "2026-05-01")
  expect loose_ends(tab) == []
}

test "with every bill settled there's no total, letter or spreadsheet, until the next bill" {
  tab = open_pasted(seven)
  settle(tab, "2026-07-30")
  expect headline(tab) == "All your bills are settled" and totals(tab) == []
  expect settled_count(tab) == ["7 earlier bills are settled"]
  expect loose_ends(tab) == [] and tab.count(css("#months, #tiers")) == 0
  expect tab.texts(css(".first-steps footer span")) == ["4 so far", "1 so far"]
  expect opening(tab) == [] and not tab.is_visible("Download a spreadsheet")
  expect tab.is_visible("There's no letter to send until you add a bill that isn't settled.")
  paste_bills(tab, ["2026-07-30, 2026-08-29, 3100 A, 3400 A, 300, 30.00"])
  expect headline(tab) == "Your bills add up"
  expect settled_count(tab) == ["7 earlier bills are settled"]
}

test "settled bills aren't among those that couldn't be checked" {
  tab = open_pasted(seven)
  tab.click("Rates")
  tab.click("Edit the rate from Jan 1, 2026")
  tab.type(css("dialog input[type=date]"), "2026-05-01")
  tab.click("Save")
  expect tab.is_visible("4 of your 7 bills couldn't be checked")
  settle(tab, "2026-05-01")
  expect loose_ends(tab) == [] and not tab.screen().contains("couldn't be checked")
  expect credit_asked(tab) == "$160.00" and not tab.screen().contains("could not check")
}

test "the date outlasts a refused one and a reload, and goes into a backup" {
  tab = open_pasted(seven)
  settle(tab, "2026-05-01")
  settle(tab, "{time.date(Clock.now() + 24h)}")
  tab.reload()
  choose(tab, "Save a backup")
  other = open_tab("/", browser: "laptop")
  open_backup(other, tab.downloads()[0].text())
  for each in [tab, other] {
    expect settled_up_to(each) == "2026-05-01" and credit_asked(each) == "$160.00"
  }
}

test "records and backups from before there was such a date open with it blank" {
  tab = open_pasted(seven)
  older = tab.stored(:local, "household") else ""
  expect not older.contains("settled")
  settle(tab, "2026-05-01")
  if each(true, false) {
    open_backup(tab, older)
    tab.click("Replace")
  } else {
    tab.store(:local, "household", older)
    tab.reload()
  }

  expect settled_up_to(tab) == ""
  expect_nothing_settled(tab)
}

// Correcting March and April alone would ask for $158.30, and never pay for February's use.
test "a catch-up isn't corrected without its estimates, if one of them is settled" {
  tab = open_pasted(seven)
  if each(true, false) {
    change_bill(tab, "Edit the bill for Mar 2 – Apr 1, 2026", "Opening read", "")
  }

  settle(tab, "2026-03-02")
  expect tab.texts(css(".verdict h2 ~ p"))[..2]
    == ["2 of your 5 bills couldn't be checked", "2 earlier bills are settled"]
  expect totals(tab) == ["$465.00", "for 1,650 kWh", "$305.00", "for 1,650 kWh"]
  expect loose_ends(tab) == [
    "March 2026 follows an estimate that's settled. March 2026 to April 2026 are {left_together} "
      + "Check the date that your bills are settled up to.",
  ]
  expect spreadsheet(tab)[1]
    == "2026-04-01 2026-05-01 no 650 284 205.00 205.00 0.00 Left as billed: an earlier estimate is settled"
  expect credit_asked(tab) == "$160.00"
    and tab.is_visible(
      "I could not check March 2026 and April 2026, and have left your charges as they are. "
        + "An actual bill and the estimates before it can only be corrected together, "
        + "but an earlier estimate is settled."
    )
}

test "estimates after a settled one are corrected by themselves, until their catch-up comes" {
  tab = open_pasted(seven[..6])
  add_reading(tab, "2026-06-30", "2800")
  settle(tab, "2026-05-31")
  expect headline(tab) == "You were undercharged $20.00" and loose_ends(tab) == []
  paste_bills(tab, seven[6..])
  expect headline(tab) == "What should your bills have been?"
  expect settled_count(tab) == ["5 earlier bills are settled"]
  expect loose_ends(tab).map(it => copy it.cut('.').0)
    == ["June 2026 follows an estimate that's settled"]
  expect opening(tab) == []
}

test "any settled bill can be deleted, if the rest open on an actual read" {
  tab = open_pasted(seven)
  settle(tab, "2026-05-01")
  delete(tab, "Edit the bill for {each("Jan 1 – Jan 31", "Mar 2 – Apr 1", "Apr 1 – May 1")}, 2026")
  expect settled_count(tab) == ["3 earlier bills are settled"]
  expect loose_ends(tab) == [] and credit_asked(tab) == "$160.00"
}

test "days on no bill after the settled ones are a missing bill, unless the rest start afresh" {
  tab = open_pasted(seven[..1] + seven[4..])
  settle(tab, "2026-05-01")
  expect loose_ends(tab) == [] and credit_asked(tab) == "$160.00"
  if each(true, false) {
    settle(tab, "2026-04-30")
  } else {
    tab.click("Readings & bills")
    change_bill(tab, "Edit the bill for May 1 – May 31, 2026", "Opening read", "")
  }

  expect opening(tab) == []
    and loose_ends(tab) == [
      "No bill covers Jan 31 – May 1, 2026. May 2026 to July 2026 are {left_together} "
        + "Each bill should start on the date that the last one ends.",
    ]
}

// With no read on May 1, the use from Jan 31 to Jul 30 is spread evenly across it.
test "the letter waits for the read where the settled bills end, if use was spread across it" {
  tab = open_pasted(
    seven[..3] + [seven[3].replace("2200 ", ""), seven[4].replace("2200 A", "")] + seven[5..]
  )
  expect credit_asked(tab) == "$300.00"
  settle(tab, "2026-05-01")
  expect opening(tab) == [] and tab.is_visible("Your letter is waiting for the read on May 1, 2026")
  expect tab.screen().contains("the fair total is for 875 kWh, and the bills come to 900 kWh.")
}

test "a disagreement over the read where the settled bills end names only the remaining bill" {
  tab = open_pasted(seven)
  change_bill(tab, "Edit the bill for Jan 31 – Mar 2, 2026", "Kind of opening read", "Estimated")
  change_bill(tab, "Edit the bill for Apr 1 – May 1, 2026", "Closing read", "2170")
  settle(tab, "2026-05-01")
  expect loose_ends(tab) == [
    "The last settled bill and May 2026 disagree on the number of their shared read on May 1, 2026. "
      + "One closes on 2,170, and the next opens on 2,200.",
  ]
  expect loose_end_buttons(tab) == ["Edit May 2026"]
  expect used(tab) == "310 310 310"
}

test "a read where the settled bills end doesn't count if either bill calls it estimated" {
  tab = open_pasted(seven)
  (period, field, caller, result) = each(
    ("Apr 1 – May 1", "Kind of bill", "The last settled bill", "What should your bills have been?"),
    ("May 1 – May 31", "Kind of opening read", "May 2026", "You were overcharged $162.50"),
  )
  change_bill(tab, "Edit the bill for {period}, 2026", field, "Estimated")
  settle(tab, "2026-05-01")
  expect loose_ends(tab)[0]
    == "The last settled bill and May 2026 disagree on the kind of their shared read on May 1, 2026. "
      + "{caller} calls it estimated, so it doesn't count as a reading."
  expect headline(tab) == result and opening(tab) == []
}

test "a rollover that counts no turn is only pointed out after the settled bills" {
  tab = open_pasted(seven)
  tab.click("Edit 2,200 on May 1, 2026")
  tab.type("Since the reading before", "The dial rolled over to zero")
  tab.click("Save")
  settle(tab, "2026-01-31")
  expect loose_ends(tab).map(it => copy it.cut_text(" is ").0) == ["2,200 on May 1, 2026"]
  settle(tab, "2026-05-01")
  expect loose_ends(tab) == []
}
