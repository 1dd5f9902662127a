// Short ways to write the data for a test.
import ./bills { Bill, BilledUnits, Bills }
import ./days { on }
import ./money { Amount, Price }
import ./rates { Block, Rate, Rates }
import ./readings { Dial, Event, Reading, trusted_marks }
import ./statement { Statement }
import ./timeline { Timeline }

// The day is also the id, unless a test needs two readings on one day.
pub fn reading(date: Str, dial: Dial, event: Event = :nothing) -> Reading {
  Reading { id: on(date), day: on(date), dial, event }
}

// The first 100 units of a bill cost 10 cents each, the next 200 cost 20, and the rest cost 50.
pub fn tiered(from: Str) -> Rate {
  Rate {
    from: on(from),
    blocks: [Block { size: 100, price: 0.10 }, Block { size: 200, price: 0.20 }],
    top_price: 0.50,
  }
}

pub fn flat(from: Str, price: Price) -> Rate { Rate { from: on(from), top_price: price } }

pub fn rates_of(all: [Rate]) -> Rates {
  var rates = Rates()
  for rate in all { _ = rates.add(rate) }
  rates
}

pub fn bill(from: Str, to: Str, units: BilledUnits, charged: Amount) -> Bill {
  Bill { from: on(from), to: on(to), units, charged, is_estimated: true }
}

// An actual bill, two low estimates and a catch-up, for a meter that shows 300 kWh a month.
pub const four_bills: List<Bill> = [
  Bill { ..bill("2026-01-01", "2026-01-31", 300, 30), is_estimated: false },
  bill("2026-01-31", "2026-03-02", 100, 10),
  bill("2026-03-02", "2026-04-01", 100, 10),
  Bill { ..bill("2026-04-01", "2026-05-01", 700, 230), is_estimated: false },
]

pub fn bills_of(all: [Bill]) -> Bills {
  var bills = Bills()
  for each in all {
    bills.add(each) catch _ { panic("the bills overlap") }
  }

  bills
}

pub fn statement_of(bills: [Bill], readings: [Reading], rates: [Rate]) -> Statement {
  timeline = Timeline.of(trusted_marks(readings)) else panic("the readings conflict")
  Statement.of(bills_of(bills), timeline, rates_of(rates))
}

// How the tests' models share out use. The rules have their own way, which this checks.
pub fn even_part(total: Int, parts: Int, index: Int) -> Int {
  total * (index + 1) / parts - total * index / parts
}

pub type Gap = Int where 1 <= it <= 40
pub type Rise = Int where 0 <= it <= 900
pub type Short = Int where 1 <= it <= 9
pub type Fate = estimated | actual | lost

pub data Drawn { days: Short, units: Rise, fate: Fate }

// Each bill charged $1,000, which no drawn use costs at 10 cents a unit.
pub fn drawn_bills(drawn: [Drawn]) -> List<Bill> {
  var bills = List<Bill>(), from = 0
  for each in drawn {
    (to, is_estimated) = (from + each.days, each.fate == :estimated)
    if each.fate != :lost {
      bills.push(Bill { from, to, units: each.units, charged: 1000, is_estimated })
    }

    from = to
  }

  bills
}
