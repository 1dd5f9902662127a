import messages
import ./helpers { Drawn, Gap, Rise, Short, drawn_bills, even_part, statement_of }
import ./missing_reads { asked_for, find_missing_reads }
import ./rates { Rate }
import ./readings { Event }
import ./timeline { Timeline }
import ./wording { month_of }

with Intl = messages.English {}

// The claims count the bills, and this counts them again in the words. Each drawn bill charged too
// much, so those with no correction are the ones that were left as sent.
test "the bills that the letter counts as checked and names as unchecked come to all of them" (
  drawn: List<Drawn>,
  rate_from: Short,
  read_from: Gap,
) {
  bills = drawn_bills(drawn)
  readings = [
    Reading { id: 0, day: read_from - 1, dial: 0 },
    Reading { id: 1, day: read_from + 9999, dial: 100_000 },
  ]
  found = statement_of(bills, readings, [Rate { from: each(0, rate_from), top_price: 0.10 }])
  if not found.has_result() { return }

  letter = write_letter(Household.empty(), found, [], 0)
  left = found.lines.filter(line => line.correction() == 0).map(line => month_of(line.bill))
  named = letter.notes.filter(note => note.starts_with("I could not check")).join(" ")
  for month in bills.map(bill => month_of(bill)) {
    expect named.split_text(month).size - 1 == left.count(it => it == month)
  }

  count = if left.is_empty() {
    "{bills.size} bill"
  } else {
    "{bills.size - left.size} of {bills.size} "
  }

  expect letter.opening[0].starts_with("I have checked {count}")
}

type FewBills = List<Drawn> where it.size <= 8
type FewReadings = List<(Short, Rise, Event, Bool)> where 2 <= it.size <= 8

// The meter has four digits. Each fall is explained, but a reading may have a mark that it doesn't
// need, and a marked one may be set aside.
fn with_drawn_marks(drawn: FewReadings) -> Household {
  var household = Household.empty(), day = -1, dial = 9000, last_trusted = 0
  for (gap, rise, mark, is_trusted) in drawn {
    day += gap
    dial = (dial + rise) % 10_000
    event = if mark == :nothing and dial < last_trusted { Event.rollover } else { mark }
    household.readings.add(Reading { id: 0, day, dial, event, is_trusted })
    if is_trusted { last_trusted = dial }
  }

  household
}

// The use that a clerk finds for each day, from nothing but the letter's table of readings.
fn measured_by(rows: [List<Text>]) -> Map<Int, Int> {
  var measured = Map<Int, Int>()
  for i in 1..rows.size {
    if rows[i][3].contains("New meter") { continue }
    (from, to) = (day_in(rows[i - 1]), day_in(rows[i]))
    turn = if rows[i][3].contains("rolled over") { 10_000 } else { 0 }
    used = dial_in(rows[i]) - dial_in(rows[i - 1]) + turn
    for day in from..to { measured[day] = even_part(used, to - from, day - from) }
  }

  measured
}

fn day_in(row: [Text]) -> Int {
  for day in 0..100 {
    if date(day) == row[0] { return day }
  }

  panic("that's no drawn day")
}

fn dial_in(row: [Text]) -> Int {
  row[1].replace(",", "").to_int() else panic("that's no number")
}

// Every bill is an estimate, so each is worked out by itself.
test "a clerk who follows the letter's readings and notes gets its Used column" (
  drawn: FewBills,
  steps: FewReadings,
) {
  bills = drawn_bills(drawn).map(it => Bill { ..it, units: it.units - 100, is_estimated: true })
  household = with_drawn_marks(steps)
  found = statement_of(bills, household.readings.all, [Rate { from: 0, top_price: 0.10 }])
  if not found.has_result() { return }

  letter = write_letter(household, found, [], 0)
  measured = measured_by(letter.readings.rows)
  var notes = letter.notes.filter(note => note.starts_with("The readings cover"))
  for i, bill in bills {
    days = List.filled_by(bill.days(), nth => measured.get(bill.from + nth))
    known = days.count(day => day is not none)
    if known == 0 { continue }
    var figure = 0
    if known < days.size {
      expect notes.first()?.starts_with("The readings cover {known} of the {days.size} ") == true
      if notes.remove(0).contains("daily average") { figure = bill.units }
    }

    used = List.filled_by(days.size, nth => days[nth] else even_part(figure, days.size, nth)).sum()
    expect letter.months.rows[i][2] == used.with_commas()
  }

  expect notes.is_empty()
}

test "a letter that goes without reads names each day that was asked for, and gives both totals" (
  drawn: FewBills,
  steps: FewReadings,
) {
  var household = with_drawn_marks(steps)
  readings = copy household.readings.all
  timeline = Timeline.of(trusted_marks(readings)) else panic("each fall is explained")
  found = statement_of(drawn_bills(drawn), readings, [Rate { from: 0, top_price: 0.10 }])
  if not found.has_result() { return }

  var missing = find_missing_reads(found.lines, timeline, readings, []), asked = List<Text>()
  while asked_for(missing) is some(read) {
    asked.push(date(read.day))
    household.skip_read(read.day)
    missing = find_missing_reads(found.lines, timeline, readings, household.skipped_reads)
  }

  in_runs = found.lines.filter(line => line.run is not none)
  paid = in_runs.sum(line => if line.is_repriced() { line.units } else { line.bill.units })
  note = "I have no reading that I trust for {locale.list(asked)}. Up to your last actual read, "
    + "this total is for {paid.with_commas()} kWh, "
    + "and your bills come to {in_runs.sum(line => line.bill.units).with_commas()} kWh."
  said = write_letter(household, found, missing, 0).notes.filter(it => it.contains("I trust"))
  expect said == if asked.is_empty() { [] } else { [note] }
}
