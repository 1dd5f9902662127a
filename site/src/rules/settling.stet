// The bills that the owner has already settled with the utility, and those that remain.
import ./bills { Bill, Bills }
import ./household { Household }
import ./ledger { Ledger }
import ./runs { is_run }
import ./statement { Statement }
import ./timeline { Timeline }

// The claims go by this, which shares no code with the rest.
spec fn remains(bill: Bill, household: Household) -> Bool {
  match household.settled_up_to {
    some(day) => bill.to > day
    none => true
  }
}

pub fn settled_bills(household: Household) -> List<Bill> {
  claim result == household.bills.all.filter(bill => not remains(bill, household))

  household.bills.all.filter(bill => bill.is_settled(household.settled_up_to))
}

fn remaining_bills(household: Household) -> Bills {
  claim result.all == household.bills.all.filter(bill => remains(bill, household))

  household.bills.without_settled(household.settled_up_to)
}

// The settled bill that the remaining ones follow on from. They start afresh if all that's missing
// between them is settled too, and they open on an actual read.
fn previous_bill(household: Household) -> Bill? {
  claim if remaining_bills(household).all.first() is some(first)
      and follows_on_from_settled_estimate(first, household) {
    result is some(settled) and settled.is_estimated
  }

  last = try settled_bills(household).last()
  next = try remaining_bills(household).all.first()
  lacks_only_settled = last.to < next.from <= try household.settled_up_to
  if lacks_only_settled and next.opening?.is_estimated == false { none } else { last }
}

// The headline, the Fair total screen, the letter and the spreadsheet all come from this.
pub fn remaining_statement(household: Household, timeline: Timeline) -> Statement {
  // It has every bill that remains, and no settled one, so no total can have a settled charge.
  spec remaining = household.bills.all.filter(bill => remains(bill, household))
  claim result.lines.map(line => line.bill) == remaining
  claim result.lines.sum(line => line.bill.charged) == remaining.sum(bill => bill.charged)

  // With a blank date, it's the statement of all the bills.
  claim if household.settled_up_to is none {
    result == Statement.of(Ledger { bills: household.bills }, timeline, household.rates)
  }

  // No credit is asked for on a catch-up while one of its estimates is left out as settled.
  claim every last in 0..remaining.size {
    if is_run(remaining, 0, last) and follows_on_from_settled_estimate(remaining[0], household) {
      every at in 0..=last { not result.lines[at].is_repriced() }
    }
  }

  ledger = Ledger { bills: remaining_bills(household), follows: previous_bill(household) }
  Statement.of(ledger, timeline, household.rates)
}

// The last settled bill is an estimate, and no actual read is known between it and this one.
spec fn follows_on_from_settled_estimate(first: Bill, household: Household) -> Bool {
  household.bills.all.filter(bill => not remains(bill, household)).last() is some(settled)
    and settled.is_estimated
    and (settled.to == first.from or first.opening?.is_estimated != false)
}
