// A form is open in one tab while the records change in another.
import json
import test_tabs { BrowserTab, open_tab }
import ./browsing { add_reading, cells, delete, headline, open_with, problem, question }
import ./rules/days { on }
import ./rules/helpers { four_bills, reading }
import ./rules/household { Household }
import ./rules/readings { Reading }

with test_tabs

const changed = "That was changed in another tab. Cancel, and open it again."

fn open_twice(screen: Str) -> (BrowserTab, BrowserTab) {
  tab = open_with(four_bills, [reading("2026-01-01", 1000), reading("2026-05-01", 2200)])
  other = open_tab("/")
  for each in [tab, other] { each.click(screen) }
  (tab, other)
}

test "saving a reading that's been deleted doesn't erase the one that was entered next" {
  (tab, other) = open_twice("Readings & bills")
  tab.click("Edit 2,200 on May 1, 2026")
  delete(other, "Edit 2,200 on May 1, 2026")
  add_reading(other, "2026-06-01", "2500")
  tab.click("Save")
  expect cells(other, "readings", 2) == ["2,500", "1,000"] and problem(tab) == changed
}

table Record | screen: Str        | button: Str                             | mine: Str          | theirs: Str {
  reading    | "Readings & bills" | "Edit 2,200 on May 1, 2026"             | "Note"             | "The meter showed"
  bill       | "Readings & bills" | "Edit the bill for Apr 1 – May 1, 2026" | "Use billed (kWh)" | "Amount charged"
  rate       | "Rates"            | "Edit the rate from Jan 1, 2026"        | "Tax (%)"          | "Fixed charge"
}

test "no form saves over or deletes what another tab has put in its record's place" {
  record = Record.all[each(0..Record.all.size)]
  (tab, other) = open_twice(record.screen)
  for each in [tab, other] { each.click(record.button) }
  other.type(record.theirs, "2345")
  other.click("Save")
  theirs = other.stored(:local, "household")
  tab.type(record.mine, "7")
  tab.click(each("Save", "Delete"))
  expect tab.stored(:local, "household") == theirs
  expect problem(tab) == changed and tab.value(record.mine) == "7"
}

test "a form still saves if another tab has deleted its record, or changed something else" {
  record = Record.all[each(0..Record.all.size)]
  (tab, other) = open_twice(record.screen)
  tab.click(record.button)
  if each(true, false) {
    delete(other, record.button)
  } else {
    other.click("Readings & bills")
    other.click("Trust 2,200 on May 1, 2026")
  }

  tab.type(record.mine, "7")
  tab.click("Save")
  tab.click(record.button)
  expect tab.value(record.mine).to_float() == 7.0
}

// The meter was replaced between Mar 2 and Apr 10.
const two_meters: List<Reading> = [
  reading("2026-01-01", 1000),
  reading("2026-03-02", 1600),
  reading("2026-04-10", 90, event: :new_meter),
  reading("2026-05-01", 300),
]

fn save_changeover(tab: BrowserTab, date: Str, old_last: Str) {
  tab.type("Replaced on", date)
  tab.type("Old meter's last reading", old_last)
  tab.click("Save")
}

test "a changeover isn't saved over the one that another tab has just entered" {
  tab = open_with(four_bills, two_meters)
  other = open_tab("/")
  for each in [tab, other] { each.click("Enter the changeover") }
  save_changeover(other, "2026-04-01", "1900")
  save_changeover(tab, "2026-03-20", "1780")
  expect question(other) == "Your readings agree" and problem(tab) == changed
  expect tab.value("Replaced on") == "2026-03-20"
    and tab.value("Old meter's last reading") == "1780"
  expect headline(other) == "You were overcharged $160.00"
  other.click("Readings & bills")
  expect cells(other, "readings", 1).size == 6
}

type Change = add_another | delete | renumber | annotate | switch_trust | move_away | move_between

test "a changeover is refused just when another tab has touched a reading on its days" {
  set_time_limit(120s)
  aside = ["2026-03-01", "2026-03-15", "2026-04-11"].map(date => {
    Reading { ..reading(date, 7), is_trusted: false }
  })

  tab = open_with(four_bills, two_meters + aside)
  tab.click("Enter the changeover")
  var household = json.decode<Household>(tab.stored(:local, "household") else "")
  was = household.readings.all[each(0..7)]
  change = Change.all[each(0..Change.all.size)]
  match change {
    :add_another => household.readings.add(Reading { id: 0, day: was.day, dial: was.dial })
    :delete => household.readings.remove(was.id)
    :renumber => household.readings.update(Reading { ..was, dial: was.dial + 1 })
    :annotate => household.readings.update(Reading { ..was, note: "Checked" })
    :switch_trust => household.readings.set_trust(was.id, not was.is_trusted)
    :move_away => household.readings.update(Reading { ..was, day: on("2026-06-01") })
    :move_between => household.readings.update(Reading { ..was, day: on("2026-03-20") })
  }

  theirs = json.encode(household)
  tab.store(:local, "household", theirs)
  save_changeover(tab, "2026-04-01", "1900")
  is_touched = change == :move_between or on("2026-03-02") <= was.day <= on("2026-04-10")
  expect (tab.stored(:local, "household") == theirs) == is_touched
  expect problem(tab) == if is_touched { changed } else { "" }
}
