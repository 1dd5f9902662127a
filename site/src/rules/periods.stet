// Decides what stands in for the days of each bill that no trusted readings speak for.
import ./bills { Bill }
import ./days { Day }
import ./runs { is_run }
import ./timeline { Timeline, Use, share_on }

// A bill's days, with a guess for each that's only used if the day isn't measured.
pub data Period { from: Day, to: Day, guesses: List<Use>, is_from_actual_read: Bool = false }
  where from < to and guesses.size == to - from

pub fn Period.days(self) -> Int { @to - @from }

pub fn as_billed(bill: Bill) -> Period {
  guesses = List.filled_by(bill.days(), i => share_on(max(bill.units, 0), bill.days(), i))
  Period { from: bill.from, to: bill.to, guesses }
}

pub fn measured_days(bill: Bill, timeline: Timeline) -> Int {
  claim result == range_list(bill.from, bill.to).count(day => timeline.use_on(day) is not none)

  var count = 0
  for day in bill.from..bill.to {
    if timeline.use_on(day) is not none { count += 1 }
  }

  count
}

pub spec fn have_same_days(periods: [Period], bills: [Bill]) -> Bool {
  periods.size == bills.size and every i in 0..bills.size {
    periods[i].from == bills[i].from and periods[i].to == bills[i].to
  }
}

pub spec fn has_readings(bills: [Bill], first: Int, last: Int, timeline: Timeline) -> Bool {
  require 0 <= first <= last < bills.size

  any i in first..=last { measured_days(bills[i], timeline) > 0 }
}

// If any bill of a run has readings, each has its own or a share of the actual read. If not, none
// has.
spec fn shares_evidence(
  periods: [Period],
  bills: [Bill],
  first: Int,
  last: Int,
  timeline: Timeline,
) -> Bool {
  require 0 <= first <= last < periods.size <= bills.size

  every at in first..=last {
    (measured_days(bills[at], timeline) > 0 or periods[at].is_from_actual_read)
      == has_readings(bills, first, last, timeline)
  }
}

spec fn all_share_evidence(periods: [Period], bills: [Bill], timeline: Timeline) -> Bool {
  require periods.size <= bills.size

  every last in 0..periods.size {
    every first in 0..=last {
      if is_run(bills, first, last) { shares_evidence(periods, bills, first, last, timeline) }
    }
  }
}

pub fn periods_of(bills: [Bill], timeline: Timeline) -> List<Period> {
  claim have_same_days(result, bills) and all_share_evidence(result, bills, timeline)
  claim every at, period in result {
    if period.is_from_actual_read {
      any i in at..bills.size { not bills[i].is_estimated }
    }
  }

  var periods = List<Period>()
  for i, bill in bills {
    invariant periods.size <= i and have_same_days(periods, bills[..periods.size])
    invariant periods.size == 0 or not bills[periods.size - 1].is_estimated
    invariant every j in periods.size..i { bills[j].is_estimated }
    invariant all_share_evidence(periods, bills, timeline)

    if not bill.is_estimated {
      periods.append(settled(bills[periods.size..i + 1], timeline))
    }
  }

  periods + bills[periods.size..].map(bill => as_billed(bill))
}

// A run is some estimated bills and the actual one that ends them. Only its total is a fact, so the
// days that aren't measured share what's left of that. If they kept their own bills' figures, the
// catch-up's use would be counted twice, or not at all.
fn settled(run: [Bill], timeline: Timeline) -> List<Period> {
  require run.size > 0
  claim have_same_days(result, run) and shares_evidence(result, run, 0, run.size - 1, timeline)

  var periods = run.map(bill => as_billed(bill))
  missing = run.sum(bill => bill.days() - measured_days(bill, timeline))
  if missing == 0 or missing == run.sum(bill => bill.days()) { return periods }

  left = max(run.sum(bill => bill.units - measured_units(bill, timeline)), 0)
  var shared = 0
  for edit period in periods {
    period.is_from_actual_read = true
    for i, edit guess in period.guesses {
      if timeline.use_on(period.from + i) is not none { continue }
      guess = share_on(left, missing, shared)
      shared += 1
    }
  }

  periods
}

fn measured_units(bill: Bill, timeline: Timeline) -> Int {
  var units = 0
  for day in bill.from..bill.to { units += timeline.use_on(day) else 0 }
  units
}
