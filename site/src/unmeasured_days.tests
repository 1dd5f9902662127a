// What the loose ends say stands in for days that aren't measured, beside what the Used column has.
import test_tabs
import ./browsing { headline, loose_end_buttons, loose_ends, open_with, used }
import ./rules/helpers { bill, four_bills, reading }

with test_tabs

const new_year = reading("2026-01-01", 1000)
const shares = "what's left of the use billed up to the actual read"
const earlier_read = "Is there an actual read on an earlier bill?"

test "a run with no measured day keeps its bills' own figures" {
  tab = open_with(four_bills, [new_year, reading("2026-01-31", 1300)])
  expect used(tab) == "300 100 100 700"
  expect loose_ends(tab)[0]
    == "Jan 31 – May 1, 2026 is after your last trusted reading, so the bills' own figures stand in."
}

test "an estimate after the last actual bill keeps its own figure" {
  tab = open_with(four_bills[..2], [new_year, reading("2026-02-15", 1450)])
  expect used(tab) == "300 200"
  expect loose_ends(tab)[0]
    == "Feb 15 – Mar 2, 2026 is after your last trusted reading, so the bills' own figures stand in."
}

test "days before the first reading can get each, and the loose end says which get which" {
  tab = open_with(four_bills, [reading("2026-04-01", 1900), reading("2026-05-01", 2200)])
  expect used(tab) == "300 300 300 300" and loose_end_buttons(tab) == ["Add an earlier reading"]
  expect loose_ends(tab)[0]
    == "Jan 1 – Apr 1, 2026 is before your first trusted reading. "
      + "The bill's own figure stands in for Jan 1 – Jan 31, 2026. "
      + "Jan 31 – Apr 1, 2026 shares {shares}. {earlier_read}"
}

test "days between the last reading and an actual read share what's left" {
  tab = open_with(four_bills, [new_year, reading("2026-03-02", 1600)])
  expect used(tab) == "300 300 300 300" and loose_end_buttons(tab) == ["Add a later reading"]
  expect loose_ends(tab)[0]
    == "Mar 2 – May 1, 2026 is after your last trusted reading, so that period shares {shares}."
}

test "days at a change of meter share what's left" {
  tab = open_with(four_bills, [
    new_year,
    reading("2026-03-02", 1600),
    reading("2026-04-01", 0, event: :new_meter),
    reading("2026-05-01", 300),
  ])
  expect headline(tab) == "You were overcharged $160.00"
  expect used(tab) == "300 300 300 300" and loose_end_buttons(tab) == ["Enter the changeover"]
  expect loose_ends(tab)[0]
    == "The meter was replaced in Mar 2 – Apr 1, 2026. "
      + "Those days aren't measured, so that period shares {shares}."
}

test "estimates after the catch-up keep their own figures, while the days before it share" {
  later = [bill("2026-05-01", "2026-05-31", 50, 5), bill("2026-05-31", "2026-06-30", 60, 6)]
  tab = open_with(four_bills + later, [new_year, reading("2026-03-02", 1600)])
  expect used(tab) == "300 300 300 300 50 60"
  expect loose_ends(tab)[0]
    == "Mar 2 – Jun 30, 2026 is after your last trusted reading. "
      + "Mar 2 – May 1, 2026 shares {shares}. "
      + "The bills' own figures stand in for May 1 – Jun 30, 2026."
}

// There's no total here, but the Used column still shares out 800 kWh, less the 150 measured.
test "bills that are left as sent still share, and days on no bill get nothing" {
  bills = [four_bills[1], four_bills[3]]
  tab = open_with(bills, [reading("2026-04-16", 2050), reading("2026-05-01", 2200)])
  expect used(tab) == "433 367"
  expect loose_ends(tab)[0]
    == "Jan 31 – Apr 16, 2026 is before your first trusted reading. "
      + "Jan 31 – Mar 2, 2026 and Apr 1 – Apr 16, 2026 share {shares}. {earlier_read}"
}

test "days on either side of an actual read don't share with each other" {
  tab = open_with(four_bills, [
    new_year,
    reading("2026-01-21", 1100),
    reading("2026-03-02", 0, event: :new_meter),
    reading("2026-05-01", 480),
  ])
  expect used(tab) == "300 420 240 240"
  expect loose_ends(tab)[0]
    == "The meter was replaced in Jan 21 – Mar 2, 2026. Those days aren't measured. "
      + "Jan 21 – Jan 31, 2026 shares {shares} on Jan 31, 2026. "
      + "Jan 31 – Mar 2, 2026 shares {shares} on May 1, 2026."
}

test "nothing stands in for a change of meter that's on no bill" {
  tab = open_with(
    [four_bills[0], four_bills[2]],
    [
      new_year,
      reading("2026-01-31", 1300),
      reading("2026-03-02", 0, event: :new_meter),
      reading("2026-04-01", 300),
    ],
  )
  expect loose_end_buttons(tab) == ["Enter the changeover", "Add the missing bill"]
  expect loose_ends(tab)[0]
    == "The meter was replaced in Jan 31 – Mar 2, 2026. Those days aren't measured, and are on no bill."
}

test "a bill that gives use back can't stand in at its own figure, and the loose end says so" {
  bills = four_bills[..1] + [bill("2026-01-31", "2026-03-02", -100, -10)]
  tab = open_with(bills, [new_year, reading("2026-01-31", 1300)])
  expect used(tab) == "300 0"
  expect loose_ends(tab)[0]
    == "Jan 31 – Mar 2, 2026 is after your last trusted reading, so the bills' own figures stand in. "
      + "A figure below zero counts as no use."
}
