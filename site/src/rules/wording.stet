// How dates, use and money are written, on the page and in the letter.
import locale
import ./bills { Bill, Bills }
import ./days { Day, date_of }
import ./household { Account }
import ./money { Money, Price }
import ./readings { Seen }
import ./runs { Run }
import ./statement { Line }

pub const printed_on_the_bill = "Printed on the bill"

pub fn date(day: Day) -> Text { locale.date(date_of(day)) }

fn month_and_day(day: Day) -> Text { locale.date(date_of(day), :month_and_day) }

pub fn period(from: Day, to: Day) -> Text {
  is_one_year = date_of(from).year == date_of(to).year
  start = if is_one_year { month_and_day(from) } else { date(from) }
  "{start} – {date(to)}"
}

// The month that a bill's middle day is in. Two bills can share one, so this only goes beside the
// bill's dates. Anywhere else, use `name_of`.
pub fn month_of(bill: Bill) -> Text { locale.date(date_of(bill.middle()), :month_and_year) }

// Its month, and its dates too if that's also the month of another of the household's bills.
pub fn name_of(bill: Bill, bills: Bills) -> Text {
  month = date_of(bill.middle()).year_month()
  is_shared = bills.all.any(it => it != bill and date_of(it.middle()).year_month() == month)
  if not is_shared { return month_of(bill) }
  "{month_of(bill)} ({month_and_day(bill.from)} – {month_and_day(bill.to)})"
}

// As in "1,350 on Jan 31, 2026".
pub fn reading_name(seen: Seen) -> Text { "{locale.number(seen.dial)} on {date(seen.day)}" }

pub fn quantity(units: Int, account: Account) -> Text {
  "{locale.number(units)} {account.unit.symbol}"
}

pub fn money(amount: Money, account: Account) -> Text {
  sign = if amount < 0 { "−" } else { "" }
  sign + locale.money(amount.abs(), account.currency.code)
}

pub fn change(amount: Money, account: Account) -> Text {
  (if amount > 0 { "+" } else { "" }) + money(amount, account)
}

// What a line's fair charge rests on.
pub fn basis_of(line: Line) -> Text {
  if line.run is some(run) and run.is_incomplete() {
    no_rate = if line.charges is none { "no rate" } else { "no rate for earlier days" }
    return "Left as billed: {what_is_missing(run, no_rate)}"
  }

  if not line.has_evidence() { return "Left as billed: no readings" }
  if line.charges is none { return "Left as billed: no rate" }
  if line.measured_days == 0 { return "The total at the actual read" }
  if line.measured_days == line.bill.days() { return "Readings" }
  "Readings for {line.measured_days} of {line.bill.days()} days"
}

// Why a run is left as sent, given the words for a missing rate.
pub fn what_is_missing(run: Run, no_rate: Str) -> Text {
  require run.is_incomplete()

  var reasons = List<Text>()
  if run.lacks_rate { reasons.push(no_rate) }
  if run.lacks_bill { reasons.push("a bill is missing") }
  if run.lacks_start {
    reasons.push("the first bill opens on an estimate, so earlier bills are missing")
  }

  if run.is_partly_settled { reasons.push("an earlier estimate is settled") }
  reasons.join(", and ")
}

// With as many places as it needs, and at least two.
pub fn price(amount: Price, account: Account) -> Text {
  places = match amount.units {
    n if n % 1000 == 0 => 2
    n if n % 100 == 0 => 3
    n if n % 10 == 0 => 4
    else => 5
  }

  locale.money(amount, account.currency.code, decimals: places)
}
