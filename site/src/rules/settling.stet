// The bills that the owner has already settled with the utility, and those that remain.
import ./bills { Bill, Bills }
import ./household { Household }
import ./loose_ends { LooseEnd, find_loose_ends, find_mismatches }
import ./missing_reads { MissingRead }
import ./readings { Mark, Reading }
import ./statement { Line, Statement }
import ./timeline { Timeline }

pub fn settled_bills(household: Household) -> List<Bill> {
  household.bills.all.filter(bill => bill.is_settled(household.settled_up_to))
}

fn remaining_bills(household: Household) -> Bills {
  household.bills.without_settled(household.settled_up_to)
}

// The settled bill that the remaining ones follow on from. They start afresh if all that's missing
// between them is settled too, and they open on an actual read.
fn previous_bill(household: Household) -> Bill? {
  last = try settled_bills(household).last()
  next = try remaining_bills(household).all.first()
  lacks_only_settled = last.to < next.from <= try household.settled_up_to
  if lacks_only_settled and next.opening?.is_estimated == false { none } else { last }
}

// The headline, the Fair total screen, the letter and the spreadsheet all come from this.
pub fn remaining_statement(household: Household, timeline: Timeline) -> Statement {
  Statement.of(remaining_bills(household), timeline, household.rates, previous_bill(household))
}

pub fn remaining_loose_ends(
  household: Household,
  lines: [Line],
  readings: [Reading],
  marks: [Mark],
  missing_reads: [MissingRead],
) -> List<LooseEnd> {
  (settled, previous) = (settled_bills(household), previous_bill(household))
  ends = find_mismatches(remaining_bills(household).all, readings, previous)
    + find_loose_ends(lines, marks, missing_reads, previous)

  // A turn would only add to the use before its reading.
  ends.filter(end => not (end is :uncounted_turn(mark) and settled.any(bill => mark.day <= bill.to)))
}
