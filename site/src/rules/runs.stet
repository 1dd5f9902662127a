// A run is an actual bill together with the estimated bills since the previous actual one.
// Correcting it moves use between its days, which is only fair if every one of them can be charged
// for.
import ./bills { Bill }
import ./ledger { Ledger }
import ./rates { Rates }

// Whether the bills at these two positions, and those between them, are a run.
pub spec fn is_run(bills: [Bill], first: Int, last: Int) -> Bool {
  0 <= first <= last < bills.size
    and (first == 0 or not bills[first - 1].is_estimated)
    and (every i in first..last { bills[i].is_estimated })
    and not bills[last].is_estimated
}

// An actual bill and any estimates just before it are in one run.
pub proof fn run_reaches_back(bills: [Bill], at: Int, last: Int) {
  require 0 <= at <= last < bills.size and not bills[last].is_estimated
  require every i in at..last { bills[i].is_estimated }
  claim any first in 0..=at { is_run(bills, first, last) }

  if at > 0 and bills[at - 1].is_estimated { run_reaches_back(bills, at - 1, last) }
}

// A run's days start where the previous actual bill ended, or with the first bill if there's none.
pub spec fn first_day(bills: [Bill], first: Int) -> Int {
  require 0 <= first < bills.size

  if first == 0 { bills[0].from } else { bills[first - 1].to }
}

pub spec fn all_have_a_rate(rates: Rates, from: Int, to: Int) -> Bool {
  every day in from..to {
    any rate in rates.all { rate.from <= day }
  }
}

pub spec fn all_are_billed(bills: [Bill], from: Int, to: Int) -> Bool {
  every day in from..to {
    any bill in bills { bill.from <= day < bill.to }
  }
}

// The claims about a ledger's first run go by the next three functions, which share no code with
// `Ledger.before`.

// If the very first bill opens on an estimate, its run began with bills that haven't been entered.
pub spec fn began_earlier(ledger: Ledger, first: Int) -> Bool {
  require 0 <= first < ledger.bills.all.size

  first == 0 and ledger.follows is none and ledger.bills.all[0].opening?.is_estimated == true
}

// Whether there are days on no bill between the settled bills and this run.
pub spec fn follows_gap(ledger: Ledger, first: Int) -> Bool {
  require 0 <= first < ledger.bills.all.size

  first == 0 and ledger.follows is some(settled) and settled.to < ledger.bills.all[0].from
}

pub spec fn follows_settled_estimate(ledger: Ledger, first: Int) -> Bool {
  first == 0 and ledger.follows is some(settled) and settled.is_estimated
}

// A run's first and last bills, whether any of its days has no rate or is on no bill, whether it
// began before the first bill, and whether it began with estimates that are settled.
pub data Run {
  first: Bill,
  last: Bill,
  lacks_rate: Bool,
  lacks_bill: Bool,
  lacks_start: Bool,
  is_partly_settled: Bool,
}

pub fn Run.is_incomplete(self) -> Bool {
  @lacks_rate or @lacks_bill or @lacks_start or @is_partly_settled
}

// The run that the bill at a position is in. An estimate after the last actual bill is in none.
pub fn run_around(at: Int, ledger: Ledger, rates: Rates) -> Run? {
  require 0 <= at < ledger.bills.all.size

  spec bills = ledger.bills.all
  claim (result is none) == every i in at..bills.size { bills[i].is_estimated }
  claim every last in at..bills.size {
    every first in 0..=at {
      if is_run(bills, first, last) {
        (from, to) = (first_day(bills, first), bills[last].to)
        result is some(run)
          and run.lacks_rate == not all_have_a_rate(rates, from, to)
          and run.lacks_bill == (not all_are_billed(bills, from, to) or follows_gap(ledger, first))
          and run.lacks_start == began_earlier(ledger, first)
          and run.is_partly_settled == follows_settled_estimate(ledger, first)
      }
    }
  }

  all = ledger.bills.all
  last = at + try all[at..].find_where(bill => not bill.is_estimated)
  first = if all[..at].find_last_where(bill => not bill.is_estimated) is some(i) {
    i + 1
  } else {
    0
  }

  before = ledger.before(first)
  from = if before is :remaining(actual) { actual.to } else { all[first].from }
  Run {
    first: all[first],
    last: all[last],
    lacks_rate: rates.in_force_on(from) is none,
    lacks_bill: has_gap(ledger, first, last),
    lacks_start: before is :missing_bills,
    is_partly_settled: before.is_settled_estimate(),
  }
}

// Whether there are days on no bill just before any of these bills.
fn has_gap(ledger: Ledger, first: Int, last: Int) -> Bool {
  require 0 <= first <= last < ledger.bills.all.size

  spec bills = ledger.bills.all
  claim result
    == (not all_are_billed(bills, first_day(bills, first), bills[last].to)
      or follows_gap(ledger, first))

  for i in first..=last {
    if ledger.before(i).gap_until(ledger.bills.all[i]) is not none { return true }
  }

  false
}
