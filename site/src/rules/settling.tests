// What settling some bills does to the others, for drawn records.
import messages
import ./advice { describe }
import ./bills { Read }
import ./helpers { Drawn, Gap, Rise, Short, bills_of, drawn_bills, rates_of }
import ./household { Account }
import ./letter { write_letter }
import ./missing_reads { find_missing_reads }
import ./rates { Rate }
import ./readings { Reader, trusted_marks }

with Intl = messages.English {}

type FewBills = List<Drawn> where it.size <= 7
type FewReadings = List<(Short, Rise)> where it.size <= 6

fn drawn_household(drawn: FewBills, steps: FewReadings, opens_on_estimate: Bool?) -> Household {
  opening = opens_on_estimate.map(is_estimated => Read { dial: none, is_estimated })
  var household = Household {
    ..Household.empty(),
    bills: bills_of(drawn_bills(drawn).map(bill => Bill { ..bill, opening })),
    rates: rates_of([Rate { from: each(0, 6), top_price: 0.10 }]),
  }

  var day = -1, dial = 0
  for (gap, rise) in steps {
    day += gap
    dial += rise
    household.readings.add(Reading { id: 0, day, dial })
  }

  household
}

// The statement, and the words of its loose ends.
fn outcome(household: Household) -> (Statement, List<Text>) {
  readings = household.all_readings().all
  timeline = Timeline.of(trusted_marks(readings)) else panic("the readings only rise")
  found = remaining_statement(household, timeline)
  missing = find_missing_reads(found.lines, timeline, readings, [])
  ends = remaining_loose_ends(household, found.lines, readings, timeline.marks, missing)
  (found, ends.map(end => describe(end, Account {}, household.bills)))
}

test "what a settled bill charged, and for how much, changes no figure and no loose end" (
  drawn: FewBills,
  steps: FewReadings,
  opens_on_estimate: Bool?,
  day: Gap,
) {
  household = Household { ..drawn_household(drawn, steps, opens_on_estimate), settled_up_to: day }
  edited = household.bills.all.map(bill => {
    if bill.to <= day { Bill { ..bill, units: bill.units + 500, charged: 7 } } else { bill }
  })

  expect outcome(Household { ..household, bills: bills_of(edited) }) == outcome(household)
}

test "settling keeps each later correction, unless it splits that bill's run and says so" (
  drawn: FewBills,
  steps: FewReadings,
  opens_on_estimate: Bool?,
  day: Gap,
) {
  household = drawn_household(drawn, steps, opens_on_estimate)
  (after, said) = outcome(Household { ..household, settled_up_to: day })
  for was in outcome(household).0.lines {
    if was.bill.to <= day or not was.is_repriced() { continue }
    line = after.lines.first_where(it => it.bill == was.bill) else panic("that bill remains")
    if was.run is some(run) and run.first.to <= day {
      expect line.correction() == 0 and said.any(it => it.contains("an estimate that's settled"))
    } else {
      expect (line.units, line.fair()) == (was.units, was.fair())
    }
  }
}

// The README's rule, for the first three months of 1970. It calls none of the rules.
fn month_and_dates(bill: Bill) -> (Text, Text) {
  middle = month_and_day((bill.from + bill.to) / 2)
  (from, to) = (month_and_day(bill.from), month_and_day(bill.to))
  ("{middle.0} 1970", " ({from.0[..3]} {from.1} – {to.0[..3]} {to.1})")
}

fn month_and_day(day: Int) -> (Text, Int) {
  if day < 31 { return ("January", day + 1) }
  if day < 59 { ("February", day - 30) } else { ("March", day - 58) }
}

test "a month in the letter or the loose ends is one bill's, or else has a bill's dates after it" (
  drawn: FewBills,
  steps: FewReadings,
  opens_on_estimate: Bool?,
  settled_up_to: Gap?,
) {
  household = Household { ..drawn_household(drawn, steps, opens_on_estimate), settled_up_to }
  (found, ends) = outcome(household)
  notes = if found.has_result() { write_letter(household, found, [], 0).notes } else { [] }
  names = household.bills.all.map(bill => month_and_dates(bill))
  for (month, _) in names {
    dates = names.filter(it => it.0 == month).map(it => it.1)
    for after in (ends + notes).join("\n").split_text(month)[1..] {
      expect if dates.size == 1 {
        not after.starts_with(" (")
      } else {
        dates.any(it => after.starts_with(it))
      }
    }
  }

  // Those that the letter couldn't check are each named once, and no other is.
  unchecked = notes.filter(note => note.starts_with("I could not check")).join(" ")
  for line in found.lines {
    (month, dates) = month_and_dates(line.bill)
    name = if names.count(it => it.0 == month) == 1 { month } else { month + dates }
    expect unchecked.split_text(name).size - 1
      == if found.has_result() and not line.is_repriced() { 1 } else { 0 }
  }
}

type Few = Int where 0 <= it <= 2
type FewReads = List<(Few?, Bool)> where it.size <= 6
type FewEntries = List<(Few, Few, Bool, Reader)> where it.size <= 4

// Each bill lasts a day. With so few days and numbers, an entry often matches one of their reads.
test "each trusted entry that a remaining bill gives as an estimate has one loose end, and no other" (
  reads: FewReads,
  entries: FewEntries,
  settled_up_to: Few?,
) {
  var household = Household { ..Household.empty(), settled_up_to }, estimates = List<(Int, Int?)>()
  for from in 0..reads.size / 2 {
    (opening, closing) = (reads[2 * from], reads[2 * from + 1])
    household.bills.add(Bill {
      from,
      to: from + 1,
      units: 0,
      charged: 0,
      is_estimated: closing.1,
      opening: Read { dial: opening.0, is_estimated: opening.1 },
      closing_dial: closing.0,
    })

    if from < (settled_up_to else 0) { continue }
    if opening.1 { estimates.push((from, opening.0)) }
    if closing.1 { estimates.push((from + 1, closing.0)) }
  }

  var expected = List<Text>()
  for (day, dial, is_trusted, reader) in entries {
    household.readings.add(Reading { id: 0, day, dial, is_trusted, reader })
    if is_trusted and estimates.has((day, dial)) { expected.push("{dial} on Jan {day + 1}, 1970") }
  }

  ends = remaining_loose_ends(household, [], household.all_readings().all, [], [])
  named = ends
    .map(end => describe(end, Account {}, household.bills))
    .filter(it => it.contains("a bill's estimate"))
  expect named.map(it => "{it.cut_text(" is ").0}").sorted() == expected.sorted()
}
