// Puts the questions about readings, and the loose ends, into words.
import locale
import ./bills { Bill }
import ./household { Account }
import ./loose_ends { LooseEnd }
import ./misreads { Slip }
import ./questions { Question }
import ./readings { rolls_over_at }
import ./statement { Line }
import ./wording { date, money, month_of, period, quantity }

pub fn title(question: Question) -> Str {
  match question.fix {
    :correct(_) => "A misread digit?"
    :rollover => "Did the dial roll over?"
    :new_meter => "Was the meter replaced?"
    :set_aside => "A reading that doesn't fit"
  }
}

// The label of the button that takes the suggestion.
pub fn answer(question: Question) -> Text {
  match question.fix {
    :correct(guess) => "Change it to {locale.number(guess.dial)}"
    :rollover => "Yes, it rolled over"
    :new_meter => "Yes, it's a new meter"
    :set_aside => "Set it aside"
  }
}

pub fn explanation(question: Question, account: Account) -> Text {
  "{problem(question, account)} {suggestion(question, account)}"
}

fn problem(question: Question, account: Account) -> Text {
  (from, to) = (question.from, question.to)
  if from.day == to.day { return "Two readings on {date(to.day)} differ." }
  dates = "from {date(from.day)} to {date(to.day)}"
  if question.is_conflict() { return "The number goes down {dates}." }
  "{quantity(to.dial - from.dial, account)} {dates} is far more than you usually use."
}

fn suggestion(question: Question, account: Account) -> Text {
  (from, to) = (question.from, question.to)
  match question.fix {
    :correct(guess) => "It fits if {cause(guess.slip)}. Check your note or photo."
    :rollover => {
      top = rolls_over_at(from.dial)
      used = quantity(top - from.dial + to.dial, account)
      "If it passed {locale.number(top - 1)} and began again, you used {used}."
    }
    :new_meter =>
      "A new meter would explain that. One meter's numbers are never subtracted from another's."
    :set_aside => "The rest fit best without {locale.number(question.reading.dial)}."
  }
}

table cause(slip: Slip) -> Str {
  :swapped     => "two digits changed places"
  :off_by_one  => "one dial was read between two numbers"
  :look_alike  => "one digit was taken for its look-alike"
  :extra_digit => "an extra digit, such as the tenths, crept in"
  :wrong_digit => "one digit is wrong"
}

const stand_in = "so the bills' own figures stand in."
const no_gaps = "Each bill should start on the date that the last one ends."

pub fn describe(end: LooseEnd, account: Account) -> Text {
  match end {
    :before_readings(from, to) => "{period(from, to)} is before your first trusted reading, "
      + "{stand_in} Is there an actual read on an earlier bill?"
    :after_readings(from, to) => "{period(from, to)} is after your last trusted reading, {stand_in}"
    :changeover(before, after) => "The meter was replaced in {period(before.day, after.day)}. "
      + "Those days aren't measured, {stand_in}"
    :no_rate(first, last) =>
      "No rate is in force on {date(first.from)}. {left_as_sent(first, last)}"
    :no_bill(from, to, none) =>
      "No bill covers {period(from, to)}, so that use isn't counted. {no_gaps}"
    :no_bill(from, to, some(run)) =>
      "No bill covers {period(from, to)}. " + "{left_as_sent(run.first, run.last)} {no_gaps}"
    :other_prices(lines) => describe_prices(lines[0], lines.size - 1, account)
    :not_level(day, billed, used) => "By the actual read on {date(day)}, the bills come to "
      + "{quantity(billed, account)}, but the use comes to {quantity(used, account)}. "
      + "An earlier bill or a reading may be missing, or the utility misread the meter."
  }
}

fn left_as_sent(first: Bill, last: Bill) -> Text {
  bills = if first == last {
    "{month_of(first)} is"
  } else {
    "{month_of(first)} to {month_of(last)} are"
  }

  if last.is_estimated { return "{bills} left as sent." }
  "{bills} left as sent, since an actual bill and any estimates before it are only corrected together."
}

fn describe_prices(line: Line, others: Int, account: Account) -> Text {
  bill = line.bill
  by_rates = bill.charged - (line.unexplained() else panic("a mispriced bill has a rate"))
  var text = "At your rates, the {quantity(bill.units, account)} billed for {month_of(bill)} "
  text += "would cost {money(by_rates, account)}, not {money(bill.charged, account)}. "
  if others > 0 {
    text += "The same goes for {others.with_noun("more bill", "more bills")}. "
  }

  text + "Check for a missing fee or change of rate, or the correction will count it as a mistake."
}
