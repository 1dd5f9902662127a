// Compares the spreadsheet, for drawn records, with a slow model of the README. The claims stop at
// each function, and this follows the records from how they're entered to what's sent. The model
// calls none of the rules.
import ./answers { Answers }
import ./bills { Bill, Read }
import ./helpers { Drawn, Gap, Rise, Short, bills_of, drawn_bills, even_part, rates_of }
import ./household { Household }
import ./logbook { Logbook }
import ./money { FivePlaces, Money, ThreePlaces }
import ./questions { review }
import ./rates { Basis, Block, Rate }
import ./readings { Event, Reading }
import ./settling { remaining_statement }

// What happened between one trusted reading and the next. A changeover has both meters' readings.
type Happening = nothing | misread | replacement | untrusted_replacement | changeover
data Visit { days: Short, rise: Rise, happening: Happening }

type Cents = Int where 0 <= it <= 99
type Tiers = List<(Rise, Cents)> where it.size <= 4
data Tariff { days: Short, tiers: Tiers, top: Cents, fixed: Rise, tax: Cents, basis: Basis }

type Visits = List<Visit> where 1 <= it.size <= 10
type Tariffs = List<Tariff> where 1 <= it.size <= 5
type FewBills = List<Drawn> where 1 <= it.size <= 8

// Each meter has four digits and starts here, so that it soon rolls over.
const first_dial = 9500

fn nearest(top: Int, bottom: Int) -> Int {
  top / bottom + (if 2 * (top % bottom) >= bottom { 1 } else { 0 })
}

// The readings that the owner takes, and the use on each day that they measure.
fn read_meter(visits: Visits, start: Int) -> (List<Reading>, Map<Int, Int>) {
  var readings: List<Reading> = [Reading { id: 0, day: start, dial: first_dial }]
  var measured = Map<Int, Int>(), day = start, dial = first_dial
  for visit in visits {
    (from, to) = (day, day + visit.days + 1)
    day = to
    between = Reading { id: 0, day: from + 1, dial: visit.rise, is_trusted: false }
    if visit.happening == :misread { readings.push(between) }
    if visit.happening == :untrusted_replacement {
      readings.push(Reading { ..between, event: :new_meter })
    }

    if visit.happening is :nothing | :misread | :changeover {
      event = if dial + visit.rise >= 10_000 { Event.rollover } else { :nothing }
      dial = (dial + visit.rise) % 10_000
      readings.push(Reading { id: 0, day, dial, event })

      // If her own reading agrees with the new meter's first, it's taken for that meter's too.
      if visit.happening != :changeover or dial != first_dial {
        for i in 0..to - from { measured[from + i] = even_part(visit.rise, to - from, i) }
      }
    }

    if visit.happening is :replacement | :untrusted_replacement | :changeover {
      event = if visit.happening == :untrusted_replacement { Event.nothing } else { :new_meter }
      dial = first_dial
      readings.push(Reading { id: 0, day, dial, event })
    }
  }

  (readings, measured)
}

fn rates_from(tariffs: Tariffs, start: Int) -> List<Rate> {
  var rates = List<Rate>(), from = start
  for tariff in tariffs {
    rates.push(Rate {
      from,
      blocks: tariff.tiers.map(((size, cents)) => Block {
        size: size + 1,
        price: FivePlaces.units(1000 * cents),
      }),
      top_price: FivePlaces.units(1000 * tariff.top),
      fixed: Money.units(tariff.fixed),
      tax: ThreePlaces.units(250 * tariff.tax),
      basis: tariff.basis,
    })

    from += tariff.days
  }

  rates
}

// The use on each day of some bills that are a run, or of one estimate that's in none.
fn daily_use(bills: [Bill], measured: Map<Int, Int>) -> Map<Int, Int> {
  var use = Map<Int, Int>(), unmeasured = List<Int>(), left = 0
  for bill in bills {
    left += bill.units
    for day in bill.from..bill.to {
      use[day] =
        measured.get(day) else even_part(max(bill.units, 0), bill.to - bill.from, day - bill.from)
      if measured.has(day) { left -= use[day] } else { unmeasured.push(day) }
    }
  }

  if bills[bills.size - 1].is_estimated or unmeasured.size == use.size { return use }
  for i, day in unmeasured { use[day] = even_part(max(left, 0), unmeasured.size, i) }
  use
}

// Puts each unit in the first tier that has room. Every price is in whole cents.
fn cents_for(bill: Bill, use: Map<Int, Int>, rates: [Rate]) -> Int {
  var days_at = Map<Int, List<Int>>(), total = 0
  for day in bill.from..bill.to {
    days_at.get_or_insert(rates.count(rate => rate.from <= day) - 1, []).push(day)
  }

  for at, days in days_at {
    rate = rates[at]
    out_of = if rate.basis == :bill { bill.to - bill.from } else { 30 }
    var room = rate.blocks.map(block => nearest(block.size * days.size, out_of))
    var cents = nearest(rate.fixed.units * days.size, out_of)
    for _ in 0..days.sum(day => use[day]) {
      if room.find_where(it => it > 0) is some(tier) {
        room[tier] -= 1
        cents += rate.blocks[tier].price.units / 1000
      } else {
        cents += rate.top_price.units / 1000
      }
    }

    total += cents + nearest(cents * rate.tax.units, 100_000)
  }

  total
}

// Whether the first run of the bills that remain has all that it needs from those before it.
fn has_its_start(first: Bill, settled: [Bill], settled_up_to: Int) -> Bool {
  last = settled.last() else return first.opening?.is_estimated != true
  if last.to == first.from { return not last.is_estimated }
  first.from <= settled_up_to and first.opening?.is_estimated == false
}

// The Used, Charged, Fair charge and Correction columns.
fn model(all: [Bill], settled_up_to: Int, measured: Map<Int, Int>, rates: [Rate]) -> List<Text> {
  settled = all[..all.count(bill => bill.to <= settled_up_to)]
  bills = all[settled.size..]
  var rows = List<Text>()
  while rows.size < bills.size {
    first = rows.size
    actual = bills[first..].find_where(bill => not bill.is_estimated)
    group = bills[first..first + (actual else 0) + 1]
    use = daily_use(group, measured)
    start = if actual is none or first == 0 { group[0].from } else { bills[first - 1].to }
    is_corrected = use.any((day, _) => measured.has(day))
      and rates[0].from <= start
      and (first > 0 or actual is none or has_its_start(bills[0], settled, settled_up_to))
      and use.size == group[group.size - 1].to - start

    for bill in group {
      used = List.filled_by(bill.to - bill.from, i => use[bill.from + i]).sum()
      fair = if is_corrected { Money.units(cents_for(bill, use, rates)) } else { bill.charged }
      rows.push("{used} {bill.charged} {fair} {fair - bill.charged}")
    }
  }

  rows
}

test "the spreadsheet matches a model that goes day by day and unit by unit" (
  visits: Visits,
  drawn: FewBills,
  tariffs: Tariffs,
  opening_is_estimated: Bool?,
  settled_up_to: Gap,
) {
  // Some bills give use back, and some start before the first reading or the first rate.
  opening = opening_is_estimated.map(is_estimated => Read { dial: none, is_estimated })
  bills = drawn_bills(drawn).map(it => Bill { ..it, units: it.units - 100, opening })
  if bills.is_empty() { return }
  (readings, measured) = read_meter(visits, each(0, 4))
  rates = rates_from(tariffs, each(0, 2))

  // Everything is entered newest first.
  var logbook = Logbook()
  for reading in readings.reversed() { logbook.add(reading) }
  found = review(logbook.all, bills, Answers {})
  expect not found.is_preview

  household = Household {
    ..Household.empty(),
    bills: bills_of(bills.reversed()),
    rates: rates_of(rates.reversed()),
    settled_up_to: if each(true, false) { none } else { settled_up_to },
  }

  rows = csv.rows(worksheet(remaining_statement(household, found.timeline), Account {}), ',')[1..]
  expect rows.map(row => row[4..8].join(" "))
    == model(bills, household.settled_up_to else 0, measured, rates)
}
