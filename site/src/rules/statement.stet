// Sets each bill beside what it should have been.
import ./bills { Bill }
import ./ledger { Before, Ledger }
import ./money { Money }
import ./periods {
  Period, all_are_shared_out, as_billed, assigned_between, assigned_on, has_readings,
  have_same_days, is_shared_out, keeps_own_figure, measured_days, periods_of, unmeasured_days,
}
import ./pricing { Charge, charge_for }
import ./rates { Rates, are_cut_only_at_changes, covers }
import ./runs {
  Run, all_are_billed, all_have_a_rate, began_earlier, first_day, follows_gap,
  follows_settled_estimate, is_run, run_around, run_reaches_back,
}
import ./timeline { Timeline }

fn units_between(period: Period, timeline: Timeline, from: Int, to: Int) -> Int {
  require period.from <= from <= to <= period.to
  claim result == assigned_between(period, timeline, from, to) and result >= 0

  var units = 0
  for day in from..to { units += assigned_on(period, timeline, day) }
  units
}

// Prices each day of a bill at its own rate. It's none if a day has no rate.
fn charges_for(period: Period, timeline: Timeline, rates: Rates) -> List<Charge>? {
  claim (result is none) == every rate in rates.all { period.from < rate.from }
  claim if result is some(charges) { is_fairly_priced(charges, period, timeline, rates) }
  claim if result is some(charges) {
    units_in_tiers(charges) == assigned_between(period, timeline, period.from, period.to)
  }

  parts = try rates.parts(period.from, period.to)
  charges = parts.map(part => {
    charge_for(part, units_between(period, timeline, part.from, part.to), period.days())
  })

  proof tiers_hold_all_use(charges, period, timeline)
  charges
}

// Every day of the bill is in just one charge, which is at the rate in force on that day and is for
// just the use of its own days. Only a new rate starts a new charge.
spec fn is_fairly_priced(
  charges: [Charge],
  period: Period,
  timeline: Timeline,
  rates: Rates,
) -> Bool {
  covers(charges.map(charge => charge.part), period.from, period.to)
    and are_cut_only_at_changes(charges.map(charge => charge.part))
    and every charge in charges {
      part = charge.part
      charge.is_at_its_rate(period.to - period.from)
        and charge.units == assigned_between(period, timeline, part.from, part.to)
        and every day in part.from..part.to { rates.is_in_force(part.rate, day) }
    }
}

spec fn units_in_tiers(charges: [Charge]) -> Int {
  charges.sum(charge => charge.tiers.sum(tier => tier.units))
}

// Charges that follow one another have all the use of their days in their tiers.
proof fn tiers_hold_all_use(charges: [Charge], period: Period, timeline: Timeline) {
  require charges.size > 0
  require every i in 1..charges.size { charges[i - 1].part.to == charges[i].part.from }
  require every charge in charges {
    charge.tiers.sum(tier => tier.units)
      == assigned_between(period, timeline, charge.part.from, charge.part.to)
  }

  spec from = charges[0].part.from
  spec to = charges[charges.size - 1].part.to
  claim from <= to and units_in_tiers(charges) == assigned_between(period, timeline, from, to)

  if charges.size > 1 {
    tiers_hold_all_use(charges[..charges.size - 1], period, timeline)
  }
}

pub type Line {
  pub readonly bill: Bill,
  pub readonly before: Before,
  pub readonly period: Period,
  // It's none for an estimate after the last actual bill.
  pub readonly run: Run?,
  // The use that's assigned to the bill's days.
  pub readonly units: Int,
  pub readonly measured_days: Int,
  // What that use costs, and what the use on the bill costs. Both are none without a rate.
  pub readonly charges: List<Charge>?,
  pub readonly billed_charges: List<Charge>?,
}
  claim if @charges is some(charges) { units_in_tiers(charges) == @units }

pub fn Line.has_evidence(self) -> Bool { @measured_days > 0 or @period.is_from_actual_read }

pub fn Line.is_in_incomplete_run(self) -> Bool { @run is some(run) and run.is_incomplete() }

// A bill stands as it was sent unless there's both evidence and a rate to correct it with, and
// nothing is missing from its run.
pub fn Line.is_repriced(self) -> Bool {
  @has_evidence() and @charges is not none and not @is_in_incomplete_run()
}

pub fn Line.fair(self) -> Money {
  claim if not @is_repriced() { result == @bill.charged }
  claim if @is_repriced() and @charges is some(charges) {
    result == charges.sum(it => it.tiers.sum(tier => tier.cost) + it.fixed + it.tax)
  }

  if @is_repriced() and @charges is some(charges) { total_of(charges) } else { @bill.charged }
}

// It's negative if the household was charged too much.
pub fn Line.correction(self) -> Money {
  // This is the month's part of the sum that `Statement.correction` claims.
  claim @bill.charged + result == @fair()

  @fair() - @bill.charged
}

// What was charged beyond what the rates make of the bill's own use. It's none if they can't say.
pub fn Line.unexplained(self) -> Money? {
  if @bill.units < 0 { return none }
  @bill.charged - total_of(try @billed_charges)
}

fn total_of(charges: [Charge]) -> Money { charges.sum(charge => charge.total()) }

spec fn is_line_for(line: Line, bill: Bill, timeline: Timeline, rates: Rates) -> Bool {
  period = line.period
  line.bill == bill
    and period.from == bill.from
    and period.to == bill.to
    and line.units >= 0
    and line.units == assigned_between(period, timeline, bill.from, bill.to)
    and line.measured_days
      == range_list(bill.from, bill.to).count(day => timeline.use_on(day) is not none)
    and match line.charges {
      some(charges) => is_fairly_priced(charges, period, timeline, rates)
      none => every rate in rates.all { bill.from < rate.from }
    }
    and match line.billed_charges {
      some(charges) => is_fairly_priced(charges, as_billed(bill), Timeline.empty(), rates)
      none => line.charges is none
    }
}

fn line_for(
  bill: Bill,
  before: Before,
  period: Period,
  run: Run?,
  timeline: Timeline,
  rates: Rates,
) -> Line {
  require period.from == bill.from and period.to == bill.to
  claim is_line_for(result, bill, timeline, rates)
  claim result.period == period and result.run == run

  Line {
    bill,
    before,
    period,
    run,
    units: units_between(period, timeline, bill.from, bill.to),
    measured_days: measured_days(bill, timeline),
    charges: charges_for(period, timeline, rates),
    billed_charges: charges_for(as_billed(bill), Timeline.empty(), rates),
  }
}

// The run has readings, each of its days has a rate and is on a bill, its start is known, and
// none of its estimates is settled.
spec fn can_be_corrected(
  ledger: Ledger,
  first: Int,
  last: Int,
  timeline: Timeline,
  rates: Rates,
) -> Bool {
  require is_run(ledger.bills.all, first, last)

  bills = ledger.bills.all
  (from, to) = (first_day(bills, first), bills[last].to)
  has_readings(bills, first, last, timeline)
    and all_have_a_rate(rates, from, to)
    and all_are_billed(bills, from, to)
    and not began_earlier(ledger, first)
    and not follows_gap(ledger, first)
    and not follows_settled_estimate(ledger, first)
}

// A catch-up is neither lost nor counted twice. If only some of a run's days are measured, its use
// comes to what was billed up to its actual read, unless the readings alone show more.
spec fn has_the_runs_use(lines: [Line], run: [Bill], timeline: Timeline) -> Bool {
  opaque

  used = lines.sum(line => line.units)
  measured = run.sum(bill => timeline.use_between(bill.from, bill.to))
  missing = run.sum(bill => unmeasured_days(timeline, bill.from, bill.to))
  if missing == 0 { return used == measured }
  if missing == run.sum(bill => bill.to - bill.from) { return true }
  used == max(run.sum(bill => bill.units), measured)
}

proof fn shared_out_lines_have_the_runs_use(
  lines: [Line],
  periods: [Period],
  run: [Bill],
  timeline: Timeline,
) {
  require lines.size == run.size
    and have_same_days(periods, run)
    and is_shared_out(periods, run, timeline)
  require every i, period in periods {
    lines[i].units == assigned_between(period, timeline, period.from, period.to)
  }

  claim has_the_runs_use(lines, run, timeline)

  prove lines.sum(line => line.units)
    == periods.sum(it => assigned_between(it, timeline, it.from, it.to))

  if run.sum(bill => unmeasured_days(timeline, bill.from, bill.to)) == 0 {
    prove every bill in run { unmeasured_days(timeline, bill.from, bill.to) == 0 }
    prove every i, bill in run { lines[i].units == timeline.use_between(bill.from, bill.to) }
  }
}

pub type Statement { pub readonly lines: List<Line> }
  // A catch-up bill and its estimates are corrected together or not at all.
  claim every last, catch_up in @lines {
    every first in 0..last {
      if not catch_up.bill.is_estimated and every i in first..last { @lines[i].bill.is_estimated } {
        @lines[first].is_repriced() == catch_up.is_repriced()
      }
    }
  }

pub fn Statement.of(ledger: Ledger, timeline: Timeline, rates: Rates) -> Statement {
  spec bills = ledger.bills.all
  claim result.lines.size == bills.size
  claim every i, bill in bills { is_line_for(result.lines[i], bill, timeline, rates) }

  // Every bill of a run is corrected if the run can be, and otherwise none is.
  claim every last in 0..bills.size {
    every first in 0..=last {
      if is_run(bills, first, last) {
        every at in first..=last {
          result.lines[at].is_repriced() == can_be_corrected(ledger, first, last, timeline, rates)
        }
      }
    }
  }

  claim all_are_shared_out(result.lines.map(line => line.period), bills, timeline)
  claim every last in 0..bills.size {
    every first in 0..=last {
      if is_run(bills, first, last) {
        has_the_runs_use(result.lines[first..last + 1], bills[first..last + 1], timeline)
      }
    }
  }

  // An estimate after the last actual bill needs only its own readings and rate, and its own figure
  // stands in for the days that aren't measured.
  claim every at, line in result.lines {
    if every i in at..bills.size { bills[i].is_estimated } {
      line.is_repriced() == (line.measured_days > 0 and line.charges is not none)
        and keeps_own_figure(line.period, line.bill)
    }
  }

  periods = periods_of(ledger.bills.all, timeline)
  lines = List.filled_by(periods.size, i => {
    run = run_around(i, ledger, rates)
    line_for(ledger.bills.all[i], ledger.before(i), periods[i], run, timeline, rates)
  })

  prove every last in 0..lines.size {
    every first in 0..=last {
      if is_run(bills, first, last) {
        every at in first..=last {
          lines[at].is_repriced() == can_be_corrected(ledger, first, last, timeline, rates)
        }
      }
    }
  }

  prove every last in 0..lines.size {
    every at in 0..last {
      if not lines[last].bill.is_estimated and every i in at..last { lines[i].bill.is_estimated } {
        lines[at].is_repriced() == lines[last].is_repriced()
      }
    }
  } by {
    run_reaches_back(bills, at, last)
  }

  prove every last in 0..lines.size {
    every first in 0..=last {
      if is_run(bills, first, last) {
        has_the_runs_use(lines[first..last + 1], bills[first..last + 1], timeline)
      }
    }
  } by {
    shared_out_lines_have_the_runs_use(
      lines[first..last + 1],
      periods[first..last + 1],
      bills[first..last + 1],
      timeline,
    )
  }

  Statement { lines }
}

pub fn Statement.of_one(line: Line) -> Statement { Statement { lines: [line] } }

pub fn Statement.has_result(self) -> Bool { @lines.any(line => line.is_repriced()) }
pub fn Statement.charged(self) -> Money { @lines.sum(line => line.bill.charged) }
pub fn Statement.fair(self) -> Money { @lines.sum(line => line.fair()) }

pub fn Statement.correction(self) -> Money {
  claim result == @lines.sum(line => line.fair() - line.bill.charged)

  @fair() - @charged()
}

// A bill is unchecked if it's left as sent, for any reason.
pub fn Statement.unchecked_bills(self) -> Int { @lines.count(line => not line.is_repriced()) }

// Whether the page may say that the bills add up. A bill that's left as sent has no correction
// either, but that says nothing about whether it's right.
pub fn Statement.adds_up(self) -> Bool {
  claim result == (@correction() == 0 and every line in @lines { line.is_repriced() })

  // No bill's own charge is taken on trust: the total is what the rates make of all the use.
  claim if result {
    every line in @lines { line.has_evidence() and line.charges is not none }
      and @charged() == @lines.sum(line => total_of(line.charges else []))
  }

  @correction() == 0 and @unchecked_bills() == 0
}

pub fn Statement.billed_units(self) -> Int { @lines.sum(line => line.bill.units) }
pub fn Statement.units(self) -> Int { @lines.sum(line => line.units) }

// The use to state with the fair total. Every unit of it is paid for there.
pub fn Statement.paid_units(self) -> Int {
  claim result == @lines.sum(line => units_charged_for(line))

  @lines.sum(line => if line.is_repriced() { line.units } else { line.bill.units })
}

// The units in the tiers that a line's fair charge adds up, or on the bill if its charge stands.
spec fn units_charged_for(line: Line) -> Int {
  if line.is_repriced() and line.charges is some(charges) {
    units_in_tiers(charges)
  } else {
    line.bill.units
  }
}

// An estimate never overrides a trusted reading. If all of a bill's days are measured, its figure
// has no part in the use that it's given, or in the use that's priced at each rate.
pub proof fn measured_bills_ignore_their_figures(line: Line, timeline: Timeline, rates: Rates) {
  require is_line_for(line, line.bill, timeline, rates)
  require every day in line.bill.from..line.bill.to { timeline.use_on(day) is not none }
  claim line.units == timeline.use_between(line.bill.from, line.bill.to)
  claim if line.charges is some(charges) {
    every charge in charges {
      charge.units == timeline.use_between(charge.part.from, charge.part.to)
    }
  }

  charges = line.charges else return
  prove every charge in charges {
    line.bill.from <= charge.part.from and charge.part.to <= line.bill.to
  }
}

// Bills that follow one another through measured days get exactly the measured use between them,
// whatever the utility estimated. With `use_adds_up`, that's the difference between two readings.
pub proof fn bills_get_the_measured_use(periods: [Period], timeline: Timeline) {
  require periods.size > 0 and every i in 1..periods.size { periods[i - 1].to == periods[i].from }
  require every period in periods {
    every day in period.from..period.to { timeline.use_on(day) is not none }
  }

  claim periods[0].from <= periods[periods.size - 1].to
  claim periods.sum(period => assigned_between(period, timeline, period.from, period.to))
    == timeline.use_between(periods[0].from, periods[periods.size - 1].to)

  last = periods[periods.size - 1]
  prove assigned_between(last, timeline, last.from, last.to)
    == timeline.use_between(last.from, last.to)
  if periods.size > 1 {
    bills_get_the_measured_use(periods[..periods.size - 1], timeline)
  }
}
