// Entering readings, and choosing which to trust.
import test_tabs { css }
import ./browsing { add_reading, cells, delete, headline, open_records, percent, problem, question }

with test_tabs

test "readings are listed newest first, each with the use since the last" {
  tab = open_records()
  (dials, uses) = (cells(tab, "readings", 2), cells(tab, "readings", 3))
  expect dials[2..5] == ["371", "0 new meter", "3,296"]
  expect uses[2..5] == ["371 kWh 14.3 a day", "–", "418 kWh 13.9 a day"]
  expect dials[9..12] == ["418 rolled over", "99,561", "98,742 was 97,842"]
  expect uses[9..12] == ["857 kWh 30.6 a day", "819 kWh 29.3 a day", "555 kWh 26.4 a day"]
}

test "a reading that isn't trusted is left out of the total, until it's trusted again" {
  tab = open_records()
  tab.click("Trust 98,742 on Dec 14, 2025")
  expect headline(tab) == "You were overcharged $332.93"
  expect cells(tab, "readings", 3)[10..12] == ["1,374 kWh 28.0 a day", "–"]
  tab.click("Trust 98,742 on Dec 14, 2025")
  expect headline(tab) == "You were overcharged $331.91"
}

test "a reading can be typed with its leading zeros, or with a comma" {
  tab = open_records()
  add_reading(tab, "2026-11-01", "01820")
  add_reading(tab, "2026-12-01", "2,400")
  expect cells(tab, "readings", 3)[..2] == ["580 kWh 19.3 a day", "374 kWh 17.8 a day"]
}

test "a reading that's far too high is doubted, but counts once the owner says it's right" {
  tab = open_records()
  add_reading(tab, "2026-11-01", "7820")
  expect tab.is_visible("Change it to 1,820") and cells(tab, "readings", 2)[0] == "7,820 Check"
  tab.click("It's right as it is")
  expect question(tab) == "Your readings agree" and cells(tab, "readings", 2)[0] == "7,820"
  tab.click("Edit 7,820 on Nov 1, 2026")
  tab.type("The meter showed", "7821")
  tab.click("Save")
  expect question(tab) == "A misread digit?"
}

test "a half-filled form says what's missing, and Escape saves nothing" {
  tab = open_records()
  add_reading(tab, "2026-11-01", "")
  expect problem(tab) == "Enter the number that the meter showed."
  tab.type("The meter showed", "1820")
  tab.type("Date", "2062-11-01")
  tab.click("Save")
  expect problem(tab) == "Check the date of the reading, which is in the future."
  tab.type("Date", "1926-11-01")
  expect problem(tab) == ""
  tab.click("Save")
  expect problem(tab) == "Check the year in the date of the reading."
  tab.press("escape")
  expect tab.count(css("dialog")) == 0 and cells(tab, "readings", 1).size == 15
}

test "a deleted reading can be taken back, but not at the cost of a later change" {
  tab = open_records()
  tab.click("Edit 874 on Sep 6, 2026")
  tab.click("Delete")
  expect cells(tab, "readings", 1).size == 14
  tab.click("Take it back")
  expect cells(tab, "readings", 1).size == 15
  tab.click("Edit 874 on Sep 6, 2026")
  tab.click("Delete")
  tab.click("Trust 371 on Aug 2, 2026")
  tab.click("Take it back")
  expect cells(tab, "readings", 1).size == 14 and not tab.is_checked("Trust 371 on Aug 2, 2026")
}

test "taking back a deletion doesn't take back some other change in its place" {
  tab = open_records()
  delete(tab, "Edit 874 on Sep 6, 2026")
  tab.click("Trust 371 on Aug 2, 2026")
  tab.click("Trust 371 on Aug 2, 2026")
  tab.click("Take it back")
  expect cells(tab, "readings", 1).size == 15 and tab.is_checked("Trust 371 on Aug 2, 2026")
}

// The chart is 370 days wide and 8,000 kWh high. July 7 is day 274, when 6,082 kWh had been used.
test "on the chart, the bills fall behind the meter until the catch-up" {
  tab = open_records()
  dot = css(".dot[aria-label='3,296 on Jul 7, 2026']")
  expect (percent(tab, dot, "left"), percent(tab, dot, "bottom")) == (74.05, 76.03)
  expect tab.attribute(css("polyline.billed:nth-of-type(9)"), "points") == "65.14,57.41 74.05,23.97"
  expect tab.texts(css(".dot span")) == ["Rollover", "New meter"]
  expect tab.count(css("polyline.unmeasured")) == 0
  tab.click("Trust 3,296 on Jul 7, 2026")
  expect tab.count(css("polyline.unmeasured")) == 1 and tab.count(css(".dot")) == 14
}

test "a pasted list is added as one step, without the readings that are there already" {
  tab = open_records()
  tab.click("Paste a list")
  tab.type(css("textarea"), "12/14/2025\t97842\n11/1/2026\t1820\nsoon\t2400")
  tab.click("Save")
  expect problem(tab) == "Line 3: Start with a date, such as 2026-03-09."
  tab.type(css("textarea"), "12/14/2025\t97842\n11/1/2026\t1820\n12/1/2026\t2400")
  tab.click("Save")
  expect tab.is_visible("Added 2 readings, and skipped 1 that you had.")
  expect cells(tab, "readings", 1)[..2] == ["Dec 1, 2026 You", "Nov 1, 2026 You"]
  tab.click("Undo")
  expect cells(tab, "readings", 1).size == 15
}

test "a reading can be entered as the utility's, and as a new meter's" {
  tab = open_records()
  tab.click("Add a reading")
  tab.type("The meter showed", "12")
  tab.type("Read by", "The utility, as an actual read")
  tab.type("Since the reading before", "The meter was replaced")
  tab.type("Note", "Smart meter")
  tab.click("Save")
  expect cells(tab, "readings", 1)[0].ends_with("Utility · Smart meter")
  expect cells(tab, "readings", 2)[0] == "12 new meter" and question(tab) == "Your readings agree"
}

test "a corrected reading remembers what was first written, until its number is typed again" {
  tab = open_records()
  for (typed, shown) in [("98742", "98,742 was 97,842"), ("98740", "98,740")] {
    tab.click("Edit 98,742 on Dec 14, 2025")
    tab.type("The meter showed", typed)
    tab.click("Save")
    expect cells(tab, "readings", 2)[11] == shown
  }
}

test "a doubt about a reading just after a rollover counts the turn of the dial" {
  tab = open_records()
  for each in ["1,169 on Mar 8", "1,933 on Apr 12", "2,441 on May 10", "2,878 on Jun 7"] {
    tab.click("Trust {each}, 2026")
  }

  tab.click("Edit 418 on Feb 8, 2026")
  tab.type("The meter showed", "3118")
  tab.click("Save")
  expect tab.texts(css("#questions .explanation"))[0]
    .starts_with("3,557 kWh from Jan 11, 2026 to Feb 8, 2026 is far more than you usually use.")
}
