// The bills that a total is for, and what comes just before each of them.
import ./bills { Bill, Bills, Read }
import ./days { Day }

// `bills` are those that aren't settled. `follows` is the settled one that they follow on from, and
// is none if they start afresh.
pub data Ledger { bills: Bills, follows: Bill? = none }

// The day that a bill ends on, and its closing read.
pub data Ending { day: Day, read: Read }

fn ending_of(bill: Bill) -> Ending { Ending { day: bill.to, read: bill.closing() } }

pub type Before =
  | fresh_start
  // No bill is there, but this one opens on an estimate, so there must have been one.
  | missing_bills
  // Its use and its charge are left behind, so that they can't reach a total.
  | settled(Ending)
  | remaining(Bill)

// What comes before the bill at a position.
pub fn Ledger.before(self, at: Int) -> Before {
  require 0 <= at < @bills.all.size

  if at > 0 { return :remaining(@bills.all[at - 1]) }
  if @follows is some(settled) { return :settled(ending_of(settled)) }
  if @bills.all[0].opens_on_estimate() { :missing_bills } else { :fresh_start }
}

pub fn Before.ending(self) -> Ending? {
  match self {
    :settled(ending) => ending
    :remaining(bill) => ending_of(bill)
    :fresh_start | :missing_bills => none
  }
}

pub fn Before.is_settled_estimate(self) -> Bool {
  self is :settled(ending) and ending.read.is_estimated
}

// The days between this and the next bill, if there are any. No bill covers them.
pub fn Before.gap_until(self, next: Bill) -> (Day, Day)? {
  from = try @ending()?.day
  if from < next.from { (from, next.from) } else { none }
}
