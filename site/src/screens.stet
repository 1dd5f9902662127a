// Which screen is showing, and which form is open over it.
import locale
import ./rules/bills { Bill, Read }
import ./rules/days { Day, day_of }
import ./rules/printed_reads { bill_giving }
import ./rules/rates { Rate }
import ./rules/readings { Mark, Reader, Reading }
import ./state

pub table Screen | label: Str {
  overview       | "Fair total"
  records        | "Readings & bills"
  rates          | "Rates"
  letter         | "Letter"
}

// What a pasted list is of.
pub table Listed | label: Str | noun: Str {
  readings       | "Readings" | "reading"
  bills          | "Bills"    | "bill"
}

pub type Form =
  | new_reading(day: Day?, reader: Reader)
  | reading(Reading)
  | new_bill(from: Day?, to: Day?, opening: Read?)
  | bill(Bill)
  | new_rate(from: Day?)
  | rate(Rate)
  | changeover(last_seen: Mark, first_seen: Mark)
  | pasted(Listed)
  | backup

pub var screen = Screen.overview
pub var form: Form? = none

pub fn show(next: Screen) { @screen = next }

pub fn open(take next: Form) { @form = next }

// A question's own copy of a reading may have earlier suggestions in it, so this goes by the id.
pub fn edit_reading(id: Int) {
  if state.logbook.get(id) is some(reading) { open(:reading(reading)) }
}

// Opens the bill whose read counts on that day.
pub fn edit_bill_giving(day: Day) {
  if bill_giving(day, state.household.bills) is some(bill) { open(:bill(bill)) }
}

pub fn add_reading() { open(:new_reading(none, :household)) }

pub fn add_bill() {
  open(:new_bill(state.household.bills.all.last()?.to, none, none))
}

// The first rate has to reach back to the first bill.
pub fn add_rate() {
  is_first = state.household.rates.all.is_empty()
  open(:new_rate(if is_first { state.household.bills.all.first()?.from } else { none }))
}

pub fn close_form() { @form = none }

pub fn today() -> Day {
  date = locale.local_date(Clock.now()) else panic("the clock has no date")
  day_of(date) else panic("the clock is far off")
}
