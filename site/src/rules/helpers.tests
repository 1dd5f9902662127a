// Short ways to write the data for a test.
import ./bills { Bill, BilledUnits, Bills }
import ./days { on }
import ./money { Amount, Price }
import ./rates { Block, Rate, Rates }
import ./readings { Dial, Event, Reading }

// The day is also the id, unless a test needs two readings on one day.
pub fn reading(date: Str, dial: Dial, event: Event = :nothing) -> Reading {
  Reading { id: on(date), day: on(date), dial, event }
}

// The first 100 units of a bill cost 10 cents each, the next 200 cost 20, and the rest cost 50.
pub fn tiered(from: Str) -> Rate {
  Rate {
    from: on(from),
    blocks: [Block { size: 100, price: 0.10 }, Block { size: 200, price: 0.20 }],
    top_price: 0.50,
  }
}

pub fn flat(from: Str, price: Price) -> Rate { Rate { from: on(from), top_price: price } }

pub fn rates_of(all: [Rate]) -> Rates {
  var rates = Rates()
  for rate in all { _ = rates.add(rate) }
  rates
}

pub fn bill(from: Str, to: Str, units: BilledUnits, charged: Amount) -> Bill {
  Bill { from: on(from), to: on(to), units, charged, is_estimated: true }
}

// An actual bill, two low estimates and a catch-up, for a meter that shows 300 kWh a month.
pub const four_bills: List<Bill> = [
  Bill { ..bill("2026-01-01", "2026-01-31", 300, 30), is_estimated: false },
  bill("2026-01-31", "2026-03-02", 100, 10),
  bill("2026-03-02", "2026-04-01", 100, 10),
  Bill { ..bill("2026-04-01", "2026-05-01", 700, 230), is_estimated: false },
]

pub fn bills_of(all: [Bill]) -> Bills {
  var bills = Bills()
  for each in all {
    bills.add(each) catch _ { panic("the bills overlap") }
  }

  bills
}
