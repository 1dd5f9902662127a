// Short ways to write or draw the data for a test.
import ./advice { describe }
import ./bills { Bill, BilledUnits, Bills, Read }
import ./days { on }
import ./household { Account, Household }
import ./ledger { Ledger }
import ./loose_ends { find_loose_ends }
import ./missing_reads { find_missing_reads }
import ./money { Amount, Price }
import ./rates { Block, Rate, Rates }
import ./readings { Dial, Event, Reading, trusted_marks }
import ./settling { remaining_statement, settled_bills }
import ./statement { Statement }
import ./timeline { Timeline }

// The day is also the id, unless a test needs two readings on one day.
pub fn reading(date: Str, dial: Dial, event: Event = :nothing) -> Reading {
  Reading { id: on(date), day: on(date), dial, event }
}

// The first 100 units of a bill cost 10 cents each, the next 200 cost 20, and the rest cost 50.
pub fn tiered(from: Str) -> Rate {
  Rate {
    from: on(from),
    blocks: [Block { size: 100, price: 0.10 }, Block { size: 200, price: 0.20 }],
    top_price: 0.50,
  }
}

pub fn flat(from: Str, price: Price) -> Rate { Rate { from: on(from), top_price: price } }

pub fn rates_of(all: [Rate]) -> Rates {
  var rates = Rates()
  for rate in all { _ = rates.add(rate) }
  rates
}

pub fn bill(from: Str, to: Str, units: BilledUnits, charged: Amount) -> Bill {
  Bill { from: on(from), to: on(to), units, charged, is_estimated: true }
}

// An actual bill, two low estimates and a catch-up, for a meter that shows 300 kWh a month.
pub const four_bills: List<Bill> = [
  Bill { ..bill("2026-01-01", "2026-01-31", 300, 30), is_estimated: false },
  bill("2026-01-31", "2026-03-02", 100, 10),
  bill("2026-03-02", "2026-04-01", 100, 10),
  Bill { ..bill("2026-04-01", "2026-05-01", 700, 230), is_estimated: false },
]

pub fn bills_of(all: [Bill]) -> Bills {
  var bills = Bills()
  for each in all {
    bills.add(each) catch _ { panic("the bills overlap") }
  }

  bills
}

pub fn statement_of(bills: [Bill], readings: [Reading], rates: [Rate]) -> Statement {
  timeline = Timeline.of(trusted_marks(readings)) else panic("the readings conflict")
  Statement.of(Ledger { bills: bills_of(bills) }, timeline, rates_of(rates))
}

// How the tests' models share out use. The rules have their own way, which this checks.
pub fn even_part(total: Int, parts: Int, index: Int) -> Int {
  total * (index + 1) / parts - total * index / parts
}

pub type Gap = Int where 1 <= it <= 40
pub type Rise = Int where 0 <= it <= 900
pub type Short = Int where 1 <= it <= 9
pub type Fate = estimated | actual | lost

pub data Drawn { days: Short, units: Rise, fate: Fate }

// Each bill charged $1,000, which no drawn use costs at 10 cents a unit.
pub fn drawn_bills(drawn: [Drawn]) -> List<Bill> {
  var bills = List<Bill>(), from = 0
  for each in drawn {
    (to, is_estimated) = (from + each.days, each.fate == :estimated)
    if each.fate != :lost {
      bills.push(Bill { from, to, units: each.units, charged: 1000, is_estimated })
    }

    from = to
  }

  bills
}

// A reading, by how many days and units it comes after the one before.
pub data DrawnReading { gap: Short, rise: Rise, is_new_meter: Bool, is_set_aside: Bool }

// No two share a day, and the number never falls.
pub fn drawn_readings(drawn: [DrawnReading]) -> List<Reading> {
  var readings = List<Reading>(), day = -1, dial = 0
  for each in drawn {
    day += each.gap
    dial += each.rise
    event = if each.is_new_meter { Event.new_meter } else { :nothing }
    readings.push(Reading { id: day, day, dial, event, is_trusted: not each.is_set_aside })
  }

  readings
}

pub type SomeBills = List<Drawn> where it.size <= 7
pub type SomeReadings = List<(Short, Rise)> where it.size <= 6

// It has one meter, and trusts every reading.
pub fn drawn_household(
  drawn: SomeBills,
  steps: SomeReadings,
  opens_on_estimate: Bool?,
) -> Household {
  opening = opens_on_estimate.map(is_estimated => Read { dial: none, is_estimated })
  var household = Household {
    ..Household.empty(),
    bills: bills_of(drawn_bills(drawn).map(bill => Bill { ..bill, opening })),
    rates: rates_of([Rate { from: each(0, 6), top_price: 0.10 }]),
  }

  plain =
    steps.map(((gap, rise)) => DrawnReading { gap, rise, is_new_meter: false, is_set_aside: false })
  for each in drawn_readings(plain) { household.readings.add(each) }
  household
}

// The statement, and the words of its loose ends.
pub fn outcome(household: Household) -> (Statement, List<Text>) {
  readings = household.all_readings().all
  timeline = Timeline.of(trusted_marks(readings)) else panic("the readings only rise")
  found = remaining_statement(household, timeline)
  missing = find_missing_reads(found.lines, timeline, readings, [])
  ends = find_loose_ends(found.lines, settled_bills(household), readings, timeline.marks, missing)
  (found, ends.map(end => describe(end, Account {}, household.bills)))
}
