// Short ways to write the data for a test.
import ./bills { Bill, BilledUnits, Bills }
import ./days { on }
import ./money { Amount, Price }
import ./rates { Block, Rate, Rates }
import ./readings { Dial, Event, Reading }

// The day is also the id, unless a test needs two readings on one day.
pub fn reading(date: Str, dial: Dial, event: Event = :nothing) -> Reading {
  Reading { id: on(date), day: on(date), dial, event }
}

// The first 100 units of a bill cost 10 cents each, the next 200 cost 20, and the rest cost 50.
pub fn tiered(from: Str) -> Rate {
  Rate {
    from: on(from),
    blocks: [Block { size: 100, price: 0.10 }, Block { size: 200, price: 0.20 }],
    top_price: 0.50,
  }
}

pub fn flat(from: Str, price: Price) -> Rate { Rate { from: on(from), top_price: price } }

pub fn rates_of(all: [Rate]) -> Rates {
  var rates = Rates()
  for rate in all { _ = rates.add(rate) }
  rates
}

pub fn bill(from: Str, to: Str, units: BilledUnits, charged: Amount) -> Bill {
  Bill { from: on(from), to: on(to), units, charged, is_estimated: true }
}

pub fn bills_of(all: [Bill]) -> Bills {
  var bills = Bills()
  for each in all {
    bills.add(each) catch _ { panic("the bills overlap") }
  }

  bills
}
