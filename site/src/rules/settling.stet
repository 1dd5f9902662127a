// The bills that the owner has already settled with the utility, and those that remain.
import ./bills { Bill, Bills }
import ./household { Household }
import ./statement { Statement }
import ./timeline { Timeline }

pub fn settled_bills(household: Household) -> List<Bill> {
  household.bills.all.filter(bill => bill.is_settled(household.settled_up_to))
}

pub fn remaining_bills(household: Household) -> Bills {
  household.bills.without_settled(household.settled_up_to)
}

// The headline, the Fair total screen, the letter and the spreadsheet all come from this.
pub fn remaining_statement(household: Household, timeline: Timeline) -> Statement {
  Statement.of(remaining_bills(household), timeline, household.rates)
}
