// Decides what stands in for the days of each bill that no trusted readings speak for.
import ./bills { Bill }
import ./days { Day }
import ./runs { is_run }
import ./timeline { Timeline, Use, share_on }

// A bill's days, with a guess for each that's only used if the day isn't measured.
pub data Period { from: Day, to: Day, guesses: List<Use>, is_from_actual_read: Bool = false }
  where from < to and guesses.size == to - from

pub fn Period.days(self) -> Int { @to - @from }

// The use that a day of a bill is given. The guess only fills in for a day that no
// trusted readings speak for.
pub fn assigned_on(period: Period, timeline: Timeline, day: Int) -> Use {
  require period.from <= day < period.to
  claim if timeline.use_on(day) is some(measured) { result == measured }
  claim if timeline.use_on(day) is none { result == period.guesses[day - period.from] }

  timeline.use_on(day) else period.guesses[day - period.from]
}

pub spec fn assigned_between(period: Period, timeline: Timeline, from: Int, to: Int) -> Int {
  range_list(from, to)
    .sum(day => if period.from <= day < period.to { assigned_on(period, timeline, day) } else { 0 })
}

// Whether a period's guesses are its bill's own figure, spread evenly. Below zero, that's no use.
pub spec fn keeps_own_figure(period: Period, bill: Bill) -> Bool {
  figure = max(bill.units, 0)
  average = figure / (bill.to - bill.from)
  not period.is_from_actual_read
    and period.guesses.sum() == figure
    and every guess in period.guesses { average <= guess <= average + 1 }
}

pub fn as_billed(bill: Bill) -> Period {
  claim result.from == bill.from and result.to == bill.to and keeps_own_figure(result, bill)

  guesses = List.filled_by(bill.days(), i => share_on(max(bill.units, 0), bill.days(), i))
  prove every i in 0..=bill.days() { guesses[..i].sum() == max(bill.units, 0) * i / bill.days() }
  Period { from: bill.from, to: bill.to, guesses }
}

pub fn measured_days(bill: Bill, timeline: Timeline) -> Int {
  claim result == range_list(bill.from, bill.to).count(day => timeline.use_on(day) is not none)

  var count = 0
  for day in bill.from..bill.to {
    if timeline.use_on(day) is not none { count += 1 }
  }

  count
}

pub spec fn have_same_days(periods: [Period], bills: [Bill]) -> Bool {
  periods.size == bills.size and every i in 0..bills.size {
    periods[i].from == bills[i].from and periods[i].to == bills[i].to
  }
}

pub spec fn has_readings(bills: [Bill], first: Int, last: Int, timeline: Timeline) -> Bool {
  require 0 <= first <= last < bills.size

  any i in first..=last { measured_days(bills[i], timeline) > 0 }
}

// If any bill of a run has readings, each has its own or a share of the actual read. If not, none
// has.
spec fn shares_evidence(
  periods: [Period],
  bills: [Bill],
  first: Int,
  last: Int,
  timeline: Timeline,
) -> Bool {
  require 0 <= first <= last < periods.size <= bills.size

  every at in first..=last {
    (measured_days(bills[at], timeline) > 0 or periods[at].is_from_actual_read)
      == has_readings(bills, first, last, timeline)
  }
}

spec fn all_share_evidence(periods: [Period], bills: [Bill], timeline: Timeline) -> Bool {
  require periods.size <= bills.size

  every last in 0..periods.size {
    every first in 0..=last {
      if is_run(bills, first, last) { shares_evidence(periods, bills, first, last, timeline) }
    }
  }
}

pub spec fn unmeasured_days(timeline: Timeline, from: Int, to: Int) -> Int {
  range_list(from, to).count(day => timeline.use_on(day) is none)
}

// Whether each of a period's unmeasured days gets the same share of `left`, to within a unit.
spec fn shares_evenly(period: Period, timeline: Timeline, left: Int, days: Int) -> Bool {
  require days > 0

  period.is_from_actual_read and every day in period.from..period.to {
    if timeline.use_on(day) is none {
      left / days <= assigned_on(period, timeline, day) <= left / days + 1
    }
  }
}

// Whether these are the right guesses for a run. If only some of its days are measured, its use
// comes to what was billed, or to what was measured if that's more.
pub spec fn is_shared_out(periods: [Period], run: [Bill], timeline: Timeline) -> Bool {
  opaque

  require periods.size == run.size

  billed = run.sum(bill => bill.units)
  measured = run.sum(bill => timeline.use_between(bill.from, bill.to))
  missing = run.sum(bill => unmeasured_days(timeline, bill.from, bill.to))
  if 0 < missing < run.sum(bill => bill.to - bill.from) {
    periods.sum(it => assigned_between(it, timeline, it.from, it.to)) == max(billed, measured)
      and every period in periods {
        shares_evenly(period, timeline, max(billed - measured, 0), missing)
      }
  } else {
    every i, bill in run { keeps_own_figure(periods[i], bill) }
  }
}

pub spec fn all_are_shared_out(periods: [Period], bills: [Bill], timeline: Timeline) -> Bool {
  require periods.size <= bills.size

  every last in 0..periods.size {
    every first in 0..=last {
      if is_run(bills, first, last) {
        is_shared_out(periods[first..last + 1], bills[first..last + 1], timeline)
      }
    }
  }
}

pub fn periods_of(bills: [Bill], timeline: Timeline) -> List<Period> {
  claim have_same_days(result, bills) and all_share_evidence(result, bills, timeline)
  claim all_are_shared_out(result, bills, timeline)
  claim every at, period in result {
    if every i in at..bills.size { bills[i].is_estimated } { keeps_own_figure(period, bills[at]) }
  }

  claim every at, period in result {
    if period.is_from_actual_read {
      any i in at..bills.size { not bills[i].is_estimated }
    }
  }

  var periods = List<Period>()
  for i, bill in bills {
    invariant periods.size <= i and have_same_days(periods, bills[..periods.size])
    invariant periods.size == 0 or not bills[periods.size - 1].is_estimated
    invariant every j in periods.size..i { bills[j].is_estimated }
    invariant all_share_evidence(periods, bills, timeline)

    // A run that's shared out stays so, since periods are only added after it.
    invariant all_are_shared_out(periods, bills, timeline)

    if not bill.is_estimated {
      periods.append(share_out(bills[periods.size..i + 1], timeline))
    }
  }

  periods + bills[periods.size..].map(bill => as_billed(bill))
}

// A run is some estimated bills and the actual one that ends them. Only its total is a fact, so the
// days that aren't measured share what's left of that. If they kept their own bills' figures, the
// catch-up's use would be counted twice, or not at all.
fn share_out(run: [Bill], timeline: Timeline) -> List<Period> {
  require run.size > 0
  claim have_same_days(result, run) and shares_evidence(result, run, 0, run.size - 1, timeline)
  claim is_shared_out(result, run, timeline)

  missing = run.sum(bill => bill.days() - measured_days(bill, timeline))
  prove every bill in run {
    bill.days() - measured_days(bill, timeline) == unmeasured_days(timeline, bill.from, bill.to)
  }

  prove missing == run.sum(bill => unmeasured_days(timeline, bill.from, bill.to))
  if missing == 0 or missing == run.sum(bill => bill.days()) {
    return run.map(bill => as_billed(bill))
  }

  left = max(run.sum(bill => bill.units - measured_units(bill, timeline)), 0)
  prove left == max(
    run.sum(bill => bill.units) - run.sum(bill => timeline.use_between(bill.from, bill.to)),
    0,
  )
  var periods = List<Period>(), shared = 0
  for at, bill in run {
    invariant have_same_days(periods, run[..at])
    invariant shared == run[..at].sum(it => unmeasured_days(timeline, it.from, it.to))
    invariant periods.sum(it => assigned_between(it, timeline, it.from, it.to))
      == run[..at].sum(it => timeline.use_between(it.from, it.to)) + left * shared / missing
    invariant every period in periods { shares_evenly(period, timeline, left, missing) }

    periods.push(with_shares(bill, timeline, left, missing, edit shared))
  }

  prove shared == missing and left * shared / missing == left
  periods
}

// Gives each unmeasured day the next of `missing` shares of `left`. `shared` counts those given.
fn with_shares(
  bill: Bill,
  timeline: Timeline,
  left: Use,
  missing: Int,
  edit shared: Int,
) -> Period {
  require missing > 0
  claim result.from == bill.from and result.to == bill.to
  claim shares_evenly(result, timeline, left, missing)
  claim shared == old shared + unmeasured_days(timeline, bill.from, bill.to)
  claim assigned_between(result, timeline, bill.from, bill.to)
    == timeline.use_between(bill.from, bill.to)
      + left * shared / missing
      - left * (old shared) / missing

  var guesses = List<Use>()
  for day in bill.from..bill.to {
    invariant guesses.size == day - bill.from

    // Each unmeasured day so far has taken one share, and between them those shares lose nothing.
    invariant shared == old shared + unmeasured_days(timeline, bill.from, day)
    invariant guesses.sum()
      == timeline.use_between(bill.from, day)
        + left * shared / missing
        - left * (old shared) / missing
    invariant every i, guess in guesses {
      match timeline.use_on(bill.from + i) {
        some(measured) => guess == measured
        none => left / missing <= guess <= left / missing + 1
      }
    }

    if timeline.use_on(day) is some(measured) {
      guesses.push(measured)
    } else {
      guesses.push(share_on(left, missing, shared))
      shared += 1
    }
  }

  period = Period { from: bill.from, to: bill.to, guesses, is_from_actual_read: true }
  prove every day in bill.from..=bill.to {
    assigned_between(period, timeline, bill.from, day) == period.guesses[..day - bill.from].sum()
  }

  period
}

fn measured_units(bill: Bill, timeline: Timeline) -> Int {
  claim result == timeline.use_between(bill.from, bill.to)

  var units = 0
  for day in bill.from..bill.to { units += timeline.use_on(day) else 0 }
  units
}
