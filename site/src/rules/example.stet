// A made-up year for a first visit. The utility guessed low all winter, then got past the gate to
// replace the meter, and billed the rest in one month, just after its prices rose.
import ./bills { Bill, BilledUnits }
import ./days { on }
import ./household { Account, Household }
import ./money { Amount }
import ./rates { Block, Rate }
import ./readings { Dial, Reader, Reading }

pub fn example() -> Household {
  var household = Household { ..Household.empty(), account: account(), is_example: true }
  for each in readings() { household.readings.add(each) }
  for each in rates() { _ = household.rates.add(each) }
  for each in bills() {
    household.bills.add(each) catch _ { panic("the example's bills overlap") }
  }

  household
}

fn account() -> Account {
  Account {
    name: "Marit Okafor",
    address: "Slip 14, Heron Dock",
    utility: "Lakeshore Power & Light",
    number: "4471-0926",
  }
}

fn reading(date: Str, dial: Dial, reader: Reader = :household, note: Str = "") -> Reading {
  Reading { id: 0, day: on(date), dial, reader, note }
}

// They're left as written, with a misread, a rollover and a new meter for the page to find.
fn readings() -> List<Reading> {
  [
    reading("2025-10-06", 97_214, reader: :utility),
    reading("2025-11-05", 97_776, reader: :utility, note: "Gate still open"),
    reading("2025-11-23", 98_187),
    reading("2025-12-14", 97_842, note: "By flashlight"),
    reading("2026-01-11", 99_561),
    reading("2026-02-08", 418),
    reading("2026-03-08", 1169),
    reading("2026-04-12", 1933),
    reading("2026-05-10", 2441),
    reading("2026-06-07", 2878),
    reading("2026-07-07", 3296, reader: :utility, note: "From the catch-up bill"),
    reading("2026-07-07", 0, reader: :utility, note: "From the meter's tag"),
    reading("2026-08-02", 371),
    reading("2026-09-06", 874),
    reading("2026-10-11", 1446),
  ]
}

fn estimated(from: Str, to: Str, units: BilledUnits, charged: Amount) -> Bill {
  Bill { from: on(from), to: on(to), units, charged, is_estimated: true }
}

fn actual(from: Str, to: Str, units: BilledUnits, charged: Amount) -> Bill {
  Bill { ..estimated(from, to, units, charged), is_estimated: false }
}

fn bills() -> List<Bill> {
  [
    actual("2025-10-06", "2025-11-05", 562, 85.78),
    estimated("2025-11-05", "2025-12-05", 405, 63.45),
    estimated("2025-12-05", "2026-01-06", 430, 66.42),
    estimated("2026-01-06", "2026-02-04", 390, 61.67),
    estimated("2026-02-04", "2026-03-06", 405, 63.45),
    estimated("2026-03-06", "2026-04-06", 420, 65.23),
    estimated("2026-04-06", "2026-05-05", 390, 61.67),
    estimated("2026-05-05", "2026-06-04", 405, 64.23),
    actual("2026-06-04", "2026-07-07", 2675, 724.56),
    estimated("2026-07-07", "2026-08-05", 520, 87.75),
    estimated("2026-08-05", "2026-09-04", 540, 91.75),
    estimated("2026-09-04", "2026-10-05", 555, 94.76),
  ]
}

fn rates() -> List<Rate> {
  [
    Rate {
      from: on("2025-07-01"),
      blocks: [Block { size: 500, price: 0.112 }, Block { size: 400, price: 0.168 }],
      top_price: 0.265,
      fixed: 14.50,
      tax: 6,
    },
    Rate {
      from: on("2026-06-01"),
      blocks: [Block { size: 500, price: 0.126 }, Block { size: 400, price: 0.189 }],
      top_price: 0.298,
      fixed: 16,
      tax: 6,
    },
  ]
}

// Whether replacing this would lose anything but answers to the example's questions.
pub fn has_own_entries(household: Household) -> Bool {
  plain = if household.is_example { example() } else { Household.empty() }
  as_entered(household) != as_entered(plain)
    or (household.account, household.bills, household.rates)
      != (plain.account, plain.bills, plain.rates)
    or household.settled_up_to != plain.settled_up_to
}

// The readings, less whatever an answer can change.
fn as_entered(household: Household) -> List<Reading> {
  household.readings.all.map(it => Reading {
    ..it,
    dial: it.first_written else it.dial,
    first_written: none,
    event: :nothing,
    is_trusted: true,
    is_confirmed: false,
  })
}
