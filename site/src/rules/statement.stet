// Sets each bill beside what it should have been.
import ./bills { Bill, Bills }
import ./money { Money }
import ./pricing { Charge, charge_for }
import ./rates { Rates, covers }
import ./readings { Dial }
import ./timeline { Timeline, share_on }

// The use that a day of a bill is given. The bill's own figure only fills in for a day that no
// trusted readings speak for.
pub fn assigned_on(bill: Bill, timeline: Timeline, day: Int) -> Dial {
  require bill.from <= day < bill.to
  claim if timeline.use_on(day) is some(measured) { result == measured }

  timeline.use_on(day) else share_on(max(bill.units, 0), bill.days(), day - bill.from)
}

spec fn assigned_between(bill: Bill, timeline: Timeline, from: Int, to: Int) -> Int {
  range_list(from, to)
    .sum(day => if bill.from <= day < bill.to { assigned_on(bill, timeline, day) } else { 0 })
}

fn units_between(bill: Bill, timeline: Timeline, from: Int, to: Int) -> Int {
  require bill.from <= from <= to <= bill.to
  claim result == assigned_between(bill, timeline, from, to) and result >= 0

  var units = 0
  for day in from..to { units += assigned_on(bill, timeline, day) }
  units
}

// Prices each day of a bill at its own rate. It's none if a day has no rate.
fn charges_for(bill: Bill, timeline: Timeline, rates: Rates) -> List<Charge>? {
  claim (result is none) == every rate in rates.all { bill.from < rate.from }
  claim if result is some(charges) { is_fairly_priced(charges, bill, timeline, rates) }

  stretches = try rates.stretches(bill.from, bill.to)
  charges = stretches.map(part => {
    charge_for(part, units_between(bill, timeline, part.from, part.to), bill.days())
  })

  charges
}

// Every day of the bill is in just one charge, which is at the rate in force on that day and is for
// just the use of its own days.
spec fn is_fairly_priced(charges: [Charge], bill: Bill, timeline: Timeline, rates: Rates) -> Bool {
  covers(charges.map(charge => charge.stretch), bill.from, bill.to) and every charge in charges {
    part = charge.stretch
    charge.is_at_its_rate()
      and charge.units == assigned_between(bill, timeline, part.from, part.to)
      and every day in part.from..part.to { rates.is_in_force(part.rate, day) }
  }
}

pub data Line {
  bill: Bill,
  // The use that's assigned to the bill's days.
  units: Int,
  measured_days: Int,
  // What that use costs, and what the use on the bill costs. Both are none without a rate.
  charges: List<Charge>?,
  billed_charges: List<Charge>?,
}

// A bill stands as it was sent unless there's both a reading and a rate to correct it with.
pub fn Line.is_repriced(self) -> Bool { @measured_days > 0 and @charges is not none }

pub fn Line.fair(self) -> Money {
  claim if not @is_repriced() { result == @bill.charged }
  claim if @is_repriced() and @charges is some(charges) {
    result == charges.sum(it => it.tiers.sum(tier => tier.cost) + it.fixed + it.tax)
  }

  if @measured_days > 0 and @charges is some(charges) { total_of(charges) } else { @bill.charged }
}

// It's negative if the household was charged too much.
pub fn Line.correction(self) -> Money { @fair() - @bill.charged }

// What was charged beyond what the rates make of the bill's own use. It's none if they can't say.
pub fn Line.unexplained(self) -> Money? {
  if @bill.units < 0 { return none }
  @bill.charged - total_of(try @billed_charges)
}

fn total_of(charges: [Charge]) -> Money { charges.sum(charge => charge.total()) }

spec fn is_line_for(line: Line, bill: Bill, timeline: Timeline, rates: Rates) -> Bool {
  line.bill == bill
    and line.units >= 0
    and line.units == assigned_between(bill, timeline, bill.from, bill.to)
    and line.measured_days
      == range_list(bill.from, bill.to).count(day => timeline.use_on(day) is not none)
    and match line.charges {
      some(charges) => is_fairly_priced(charges, bill, timeline, rates)
      none => every rate in rates.all { bill.from < rate.from }
    }
}

fn line_for(bill: Bill, timeline: Timeline, rates: Rates) -> Line {
  claim is_line_for(result, bill, timeline, rates)

  var measured_days = 0
  for day in bill.from..bill.to {
    if timeline.use_on(day) is not none { measured_days += 1 }
  }

  Line {
    bill,
    units: units_between(bill, timeline, bill.from, bill.to),
    measured_days,
    charges: charges_for(bill, timeline, rates),
    billed_charges: charges_for(bill, Timeline.empty(), rates),
  }
}

pub data Statement { lines: List<Line> }

pub fn Statement.of(bills: Bills, timeline: Timeline, rates: Rates) -> Statement {
  claim result.lines.size == bills.all.size
  claim every i, bill in bills.all { is_line_for(result.lines[i], bill, timeline, rates) }

  Statement { lines: bills.all.map(bill => line_for(bill, timeline, rates)) }
}

pub fn Statement.has_result(self) -> Bool { @lines.any(line => line.is_repriced()) }
pub fn Statement.charged(self) -> Money { @lines.sum(line => line.bill.charged) }
pub fn Statement.fair(self) -> Money { @lines.sum(line => line.fair()) }

pub fn Statement.correction(self) -> Money {
  claim result == @lines.sum(line => line.fair() - line.bill.charged)

  @fair() - @charged()
}

pub fn Statement.billed_units(self) -> Int { @lines.sum(line => line.bill.units) }
pub fn Statement.units(self) -> Int { @lines.sum(line => line.units) }

// Bills that follow one another through measured days get exactly the measured use between them,
// whatever the utility estimated. With `use_adds_up`, that's the difference between two readings.
pub proof fn bills_get_the_measured_use(bills: [Bill], timeline: Timeline) {
  require bills.size > 0 and every i in 1..bills.size { bills[i - 1].to == bills[i].from }
  require every bill in bills {
    every day in bill.from..bill.to { timeline.use_on(day) is not none }
  }

  claim bills[0].from <= bills[bills.size - 1].to
  claim bills.sum(bill => assigned_between(bill, timeline, bill.from, bill.to))
    == timeline.use_between(bills[0].from, bills[bills.size - 1].to)

  last = bills[bills.size - 1]
  prove assigned_between(last, timeline, last.from, last.to)
    == timeline.use_between(last.from, last.to)
  if bills.size > 1 {
    bills_get_the_measured_use(bills[..bills.size - 1], timeline)
  }
}
