import messages
import ./bills { Bills, Read }
import ./advice { describe }
import ./helpers { Drawn, Gap, Short, even_part, statement_of }
import ./household { Account, Household }
import ./missing_reads { find_missing_reads }
import ./rates { Rate }
import ./readings { Event, Reader, Reading, trusted_marks }
import ./settling { remaining_statement, settled_bills }
import ./statement { Statement }
import ./timeline { Timeline }
import ./wording { date }

with Intl = messages.English {}

type FewBills = List<Drawn> where 1 <= it.size <= 7
type FewDays = List<Gap> where 2 <= it.size <= 4
type Misread = Int where -60 <= it <= 60

// What the meter really showed on each day, and the bills from a utility that estimates 50 when it
// doesn't read it. A read is off by the bill's entry in `misreads`, if it has one, but the last is
// always true. The meter runs before the first bill, and after the last.
fn drawn_records(drawn: FewBills, misreads: [Misread]) -> (List<Int>, List<Bill>) {
  var dials = List.filled_by(6, day => 7 * day), bills = List<Bill>()
  var billed_to = dials[5]
  for i, each in drawn {
    from = dials.size - 1
    for day in 0..each.days {
      dials.push(dials[from + day] + even_part(each.units, each.days, day))
    }

    to = dials.size - 1
    is_estimated = each.fate != :actual and i < drawn.size - 1
    misread = if i < min(misreads.size, drawn.size - 1) { misreads[i] } else { 0 }
    units = if is_estimated { 50 } else { dials[to] + misread - billed_to }
    billed_to += units
    is_lost = each.fate == :lost and 0 < i < drawn.size - 1
    if not is_lost {
      bills.push(Bill { from, to, units, charged: 1, is_estimated })
    }
  }

  while dials.size <= 40 { dials.push(dials[dials.size - 1] + 7) }
  (dials, bills)
}

// The statement for true readings on these days, and the days that its loose ends ask for.
fn with_readings_on(
  days: [Int],
  dials: [Int],
  bills: [Bill],
  rates: [Rate],
) -> (Statement, List<Day>) {
  readings = List.filled_by(days.size, id => Reading { id, day: days[id], dial: dials[days[id]] })
  found = statement_of(bills, readings, rates)
  timeline = Timeline.of(trusted_marks(readings)) else panic("true readings agree")
  missing = find_missing_reads(found.lines, timeline, readings, [])
  said = find_loose_ends(found.lines, [], readings, timeline.marks, missing)
    .map(it => describe(it, Account {}, Bills()))
  asked = bills.flat_map(bill => [bill.from, bill.to]).filter(day => {
    said.any(text => text.starts_with("You have no trusted reading for {date(day)}, "))
  })

  (found, asked)
}

// The last bill is an actual one, so honest bills come to just what was used.
test "the fair total is for the true use, once each read that the loose ends ask for is entered" (
  drawn: FewBills,
  read_on: FewDays,
  rate_from: Short,
) {
  (dials, bills) = drawn_records(drawn, [])
  rates = [Rate { from: each(0, 5 + rate_from), top_price: 0.10 }]
  var days = read_on.map(day => Int(day))
  loop {
    (found, asked) = with_readings_on(days, dials, bills, rates)
    expect asked.is_empty() == (found.paid_units() == bills.sum(bill => bill.units))
    day = asked.first() else return
    expect not days.has(day)
    expect day == bills[0].from or bills.any(bill => bill.to == day and not bill.is_estimated)
    days.push(day)
  }
}

// A bill that's left as sent keeps its misread, and the page says that it couldn't be checked.
test "whatever the utility misread, checked bills come to the true use once nothing is asked for" (
  drawn: FewBills,
  misreads: List<Misread>,
  read_on: FewDays,
) {
  (dials, bills) = drawn_records(drawn, misreads)
  used = dials[bills[bills.size - 1].to] - dials[bills[0].from]

  // The owner also read the meter on the day that one of the bills ended.
  var days = read_on.map(day => Int(day)) + [bills[each(0..7) % bills.size].to]
  loop {
    (found, asked) = with_readings_on(days, dials, bills, [Rate { from: 0, top_price: 0.10 }])
    day = asked.first() else {
      expect found.unchecked_bills() > 0 or found.paid_units() == used
      return
    }

    expect not days.has(day)
    days.push(day)
  }
}

type Visits = List<(Thousands, Event, Bool, Bool)> where it.size <= 6
type Thousands = Int where 1 <= it <= 3

// A visit may have been written down twice, with its mark on the second copy alone.
test "each trusted rollover after a reading of its meter is counted as a turn, or else pointed out" (
  visits: Visits,
) {
  var readings = List<Reading>(), ignored = List<Text>(), before: Int? = none
  for day, (thousands, mark, is_trusted, is_twice) in visits {
    dial = 1000 * thousands
    event = if mark == :nothing and dial < (before else 0) { Event.rollover } else { mark }
    if is_twice and event == :rollover and dial >= (before else 0) {
      readings.push(Reading { id: readings.size, day, dial, is_trusted })
    }

    readings.push(Reading { id: readings.size, day, dial, event, is_trusted })
    if event == :new_meter { before = none }
    if not is_trusted { continue }
    if event == :rollover and before is some(earlier) and dial >= earlier {
      ignored.push("{thousands},000 on {date(day)}")
    }

    before = dial
  }

  // With no bill, there's no total.
  bills = [Bill { from: 0, to: 9, units: 1, charged: 1, is_estimated: true }][..each(0, 1)]
  lines = statement_of(bills, readings, [Rate { from: 0, top_price: 0.10 }]).lines
  said = find_loose_ends(lines, [], readings, trusted_marks(readings), [])
    .map(it => describe(it, Account {}, Bills()))
  named =
    said.filter(it => it.contains("no turn was counted")).map(it => copy it.cut_text(" is ").0)
  expect named == ignored
}

fn printed(from: Day, to: Day, opening: Dial?, closing_dial: Dial?) -> Bill {
  Bill {
    from,
    to,
    units: 10,
    charged: 1,
    is_estimated: false,
    opening: Read { dial: opening, is_estimated: false },
    closing_dial,
  }
}

test "numbers aren't compared across a replacement, even one that's set aside, but kinds are" {
  earlier = printed(2, 4, 100, 111)
  later = Bill { ..printed(4, 6, 112, 122), opening: Read { dial: 112, is_estimated: true } }
  day = each(1..=5)
  replacement = Reading { id: 1, day, dial: 0, event: :new_meter, is_trusted: each(true, false) }
  shared = LooseEnd.shared_read(earlier, later, if day == 4 { none } else { (111, 112) }, true)
  expect mismatches(statement_of([earlier, later], [], []).lines, [replacement])
    == if 2 <= day <= 4 { [shared] } else { [:other_use(earlier, 11), shared] }
}

test "there's nothing to compare if a number fell or is missing, or the bills don't meet" {
  bills = [
    printed(0, 2, 100, 99), printed(2, 4, none, none), printed(4, 6, 5, 15), printed(7, 9, 20, 30),
  ]
  expect mismatches(statement_of(bills, [], []).lines, []) == []
}

type Few = Int where 0 <= it <= 2
type FewReads = List<(Few?, Bool)> where it.size <= 6
type FewEntries = List<(Few, Few, Bool, Reader)> where it.size <= 4

// Each bill lasts a day. With so few days and numbers, an entry often matches one of their reads.
test "each trusted entry that a remaining bill gives as an estimate has one loose end, and no other" (
  reads: FewReads,
  entries: FewEntries,
  settled_up_to: Few?,
) {
  var household = Household { ..Household.empty(), settled_up_to }, estimates = List<(Int, Int?)>()
  for from in 0..reads.size / 2 {
    (opening, closing) = (reads[2 * from], reads[2 * from + 1])
    household.bills.add(Bill {
      from,
      to: from + 1,
      units: 0,
      charged: 0,
      is_estimated: closing.1,
      opening: Read { dial: opening.0, is_estimated: opening.1 },
      closing_dial: closing.0,
    })

    if from < (settled_up_to else 0) { continue }
    if opening.1 { estimates.push((from, opening.0)) }
    if closing.1 { estimates.push((from + 1, closing.0)) }
  }

  var expected = List<Text>()
  for (day, dial, is_trusted, reader) in entries {
    household.readings.add(Reading { id: 0, day, dial, is_trusted, reader })
    if is_trusted and estimates.has((day, dial)) { expected.push("{dial} on Jan {day + 1}, 1970") }
  }

  lines = remaining_statement(household, Timeline.empty()).lines
  ends = find_loose_ends(lines, settled_bills(household), household.all_readings().all, [], [])
  named = ends
    .map(end => describe(end, Account {}, household.bills))
    .filter(it => it.contains("a bill's estimate"))
  expect named.map(it => "{it.cut_text(" is ").0}").sorted() == expected.sorted()
}
