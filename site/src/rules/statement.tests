import ./helpers { Drawn, Gap, Rise, Short, bill, drawn_bills, flat, reading, statement_of, tiered }
import ./loose_ends { find_loose_ends }
import ./money { FivePlaces }
import ./rates { Rate }
import ./readings { Reading, trusted_marks }

const low_then_catch_up = [
  bill("2026-01-01", "2026-01-31", 50, 5),
  bill("2026-01-31", "2026-03-02", 50, 5),
  bill("2026-03-02", "2026-04-01", 800, 300),
]

const steady = [reading("2026-01-01", 1000), reading("2026-04-01", 1900)]

test "a catch-up bill's use goes back to the months that it came from, and to their tiers" {
  found = statement_of(low_then_catch_up, steady, [tiered("2026-01-01")])
  expect found.lines.map(line => line.units) == [300, 300, 300]
  expect found.lines.map(line => line.correction()) == [45, 45, -250]
  expect (found.charged(), found.fair(), found.correction()) == (310, 150, -160)
}

test "use from before a rise in price isn't charged at the higher one" {
  found =
    statement_of(low_then_catch_up, steady, [flat("2026-01-01", 0.1), flat("2026-03-12", 0.3)])
  expect found.lines.map(line => line.fair()) == [30, 30, 70]
}

test "each side of a change of rate gets the use that was measured on its own days" {
  readings = [reading("2026-01-01", 0), reading("2026-01-11", 500), reading("2026-01-31", 600)]
  rates = [flat("2026-01-01", 0.1), flat("2026-01-11", 1)]
  expect statement_of(low_then_catch_up[..1], readings, rates).fair() == 150
}

test "an estimate fills in only the days that aren't measured" {
  readings = [reading("2026-01-01", 0), reading("2026-01-11", 500)]
  found =
    statement_of([bill("2026-01-01", "2026-01-31", 90, 9)], readings, [flat("2026-01-01", 0.1)])
  expect (found.lines[0].units, found.lines[0].measured_days, found.fair()) == (560, 10, 56)
}

test "a bill stands as it was sent if it has no readings, or no rate" {
  expect statement_of(low_then_catch_up, [], [flat("2026-01-01", 9)]).correction() == 0
  found = statement_of(low_then_catch_up, steady, [flat("2026-01-31", 0.1)])
  expect found.lines.map(line => line.fair()) == [5, 30, 30]
}

test "estimates that were too high are taken back, along with the credit for them" {
  bills = [bill("2026-01-01", "2026-01-31", 700, 250), bill("2026-01-31", "2026-03-02", -100, -10)]
  found = statement_of(bills, steady, [tiered("2026-01-01")])
  expect found.lines.map(line => line.correction()) == [-200, 60]
}

test "the largest use at the highest price doesn't overflow" {
  readings = [reading("1970-01-01", 0), reading("2099-12-31", 99_999_999)]
  rate = Rate { ..flat("1970-01-01", 1000), fixed: 100_000, tax: 100 }
  found = statement_of([bill("1970-01-01", "2099-12-31", 99_999_999, 0)], readings, [rate])
  expect found.fair() == 200_000_198_000
}

// The model deals out each day's use and prices it by itself, with prices in whole cents.
test "flat rates match a model that goes day by day" (
  rises: List<(Gap, Rise)>,
  periods: List<(Gap, Rise)>,
  changes: List<(Gap, Rise)>,
) {
  var readings: List<Reading> = [Reading { id: 0, day: 0, dial: 0 }], daily = List<Int>()
  for (gap, rise) in rises {
    for i in 0..gap { daily.push(rise * (i + 1) / gap - rise * i / gap) }
    readings.push(Reading { id: daily.size, day: daily.size, dial: daily.sum() })
  }

  var rates = List<Rate>(), cents = List<Int>()
  for (gap, price) in changes {
    rates.push(Rate { from: cents.size, top_price: FivePlaces.units(price * 1000) })
    cents.grow_by(gap, price)
  }

  var bills = List<Bill>(), end = 0
  for (gap, units) in periods {
    if end + gap > min(daily.size, cents.size) { break }
    bills.push(Bill { from: end, to: end + gap, units, charged: 1, is_estimated: true })
    end += gap
  }

  found = statement_of(bills, readings, rates)
  expect found.units() == daily[..end].sum()
  expect found.fair().units == List.filled_by(end, day => daily[day] * cents[day]).sum()
}

fn units_with_actual_read(readings: [Reading]) -> List<Int> {
  bills = low_then_catch_up[..2] + [Bill { ..low_then_catch_up[2], is_estimated: false }]
  found = statement_of(bills, readings, [flat("2026-01-01", 0.1)])
  expect found.lines.all(line => line.is_repriced()) == (readings.size > 1)
  found.lines.map(line => line.units)
}

test "a catch-up's use isn't counted twice when the readings stop short of it" {
  expect units_with_actual_read([steady[0], reading("2026-03-02", 1700)]) == [350, 350, 200]
  expect units_with_actual_read([steady[0], reading("2026-03-12", 1700)]) == [300, 300, 300]
}

test "a catch-up's use isn't lost when the readings start late" {
  expect units_with_actual_read([reading("2026-03-02", 1701), steady[1]]) == [350, 351, 199]
}

test "readings that pass the actual read's total still count, and leave nothing to share" {
  expect units_with_actual_read([steady[0], reading("2026-03-02", 2000)]) == [500, 500, 0]
  expect units_with_actual_read([]) == [50, 50, 800]
}

// README has this case, under missing reads.
test "a run shares its own bills' use, whatever the readings gave to the bills before it" {
  first = Bill { ..bill("2026-01-01", "2026-01-31", 100, 10), is_estimated: false }
  last = Bill { ..bill("2026-03-02", "2026-04-01", 750, 75), is_estimated: false }
  readings = [steady[0], reading("2026-03-02", 1600)]
  found = statement_of([first, low_then_catch_up[1], last], readings, [flat("2026-01-01", 0.1)])
  expect found.lines.map(line => line.units) == [300, 300, 500]

  marks = trusted_marks(readings)
  expect find_loose_ends(found.lines, [], readings, marks, []).last()
    == :not_level(last.to, 900, 1100)
}

test "a run that was billed for more than one dial can show loses none of it" {
  bills = [
    bill("2026-01-01", "2026-01-02", 99_999_999, 0),
    Bill { ..bill("2026-01-02", "2026-01-03", 99_999_999, 0), is_estimated: false },
  ]
  readings = [reading("2026-01-01", 0), reading("2026-01-02", 10)]
  found = statement_of(bills, readings, [flat("2026-01-01", 0.01)])
  expect found.lines.map(line => line.units) == [10, 199_999_988]
  expect found.fair() == 1_999_999.98
}

test "wherever the readings fall, a run's use comes to the total at its actual read" (
  start: Gap,
  days: Gap,
  rise: Rise,
) {
  first = Reading { id: 0, day: steady[0].day + start, dial: 0 }
  second = Reading { id: 1, day: first.day + days, dial: rise }
  expect units_with_actual_read([first, second]).sum() == 900
}

// The model walks each run a day at a time. The meter shows 10 units a day from `read_from` on.
test "a run is corrected whole if it has readings and no day lacks a rate or a bill" (
  drawn: List<Drawn>,
  rate_from: Short,
  read_from: Gap,
) {
  bills = drawn_bills(drawn)
  rate = Rate { from: each(0, rate_from), top_price: 0.10 }
  readings = [
    Reading { id: 0, day: read_from - 1, dial: 0 },
    Reading { id: 1, day: read_from + 9999, dial: 100_000 },
  ]

  var expected = List<Bool>(), start = bills.first()?.from else 0
  for i, bill in bills {
    if bill.is_estimated { continue }
    var is_complete = true
    for day in start..bill.to {
      if day < rate.from or not bills.any(it => it.from <= day < it.to) { is_complete = false }
    }

    expected.grow_by(i + 1 - expected.size, is_complete and bill.to >= read_from)
    start = bill.to
  }

  for bill in bills[expected.size..] {
    expected.push(bill.from >= rate.from and bill.to >= read_from)
  }

  expect statement_of(bills, readings, [rate]).lines.map(line => line.correction() != 0) == expected
}

// The bills also charge 10 cents a unit, so the total does whichever of them are left as sent.
test "at one price for everything, the fair total is that price times the use that it states" (
  drawn: List<Drawn>,
  rate_from: Short,
  read_from: Gap,
  rise: Rise,
) {
  bills = drawn_bills(drawn).map(it => {
    units = it.units - 100  // Some bills give use back.
    Bill { ..it, units, charged: Money.units(10 * units) }
  })

  readings = [
    Reading { id: 0, day: read_from - 1, dial: 0 },
    Reading { id: 1, day: read_from + 30, dial: rise },
  ]
  found = statement_of(bills, readings, [Rate { from: each(0, rate_from), top_price: 0.10 }])
  expect found.fair().units == 10 * found.paid_units()
}
