// Puts a question about a reading into words.
import locale
import ./household { Account }
import ./misreads { Slip }
import ./questions { Question }
import ./readings { rolls_over_at }
import ./wording { date, quantity }

pub fn title(question: Question) -> Str {
  match question.fix {
    :correct(_) => "A misread digit?"
    :rollover => "Did the dial roll over?"
    :new_meter => "Was the meter replaced?"
    :set_aside => "A reading that doesn't fit"
  }
}

// The label of the button that takes the suggestion.
pub fn answer(question: Question) -> Text {
  match question.fix {
    :correct(guess) => "Change it to {locale.number(guess.dial)}"
    :rollover => "Yes, it rolled over"
    :new_meter => "Yes, it's a new meter"
    :set_aside => "Set it aside"
  }
}

pub fn explanation(question: Question, account: Account) -> Text {
  "{problem(question, account)} {suggestion(question, account)}"
}

fn problem(question: Question, account: Account) -> Text {
  (from, to) = (question.from, question.to)
  if from.day == to.day { return "Two readings on {date(to.day)} differ." }
  dates = "from {date(from.day)} to {date(to.day)}"
  if question.is_conflict() { return "The number goes down {dates}." }
  "{quantity(to.dial - from.dial, account)} {dates} is far more than you usually use."
}

fn suggestion(question: Question, account: Account) -> Text {
  (from, to) = (question.from, question.to)
  match question.fix {
    :correct(guess) => "It fits if {cause(guess.slip)}. Check your note or photo."
    :rollover => {
      top = rolls_over_at(from.dial)
      used = quantity(top - from.dial + to.dial, account)
      "If it passed {locale.number(top - 1)} and began again, you used {used}."
    }
    :new_meter =>
      "A new meter would explain that. One meter's numbers are never subtracted from another's."
    :set_aside => "The rest fit best without {locale.number(question.reading.dial)}."
  }
}

table cause(slip: Slip) -> Str {
  :swapped     => "two digits changed places"
  :off_by_one  => "one dial was read between two numbers"
  :look_alike  => "one digit was taken for its look-alike"
  :extra_digit => "an extra digit, such as the tenths, crept in"
  :wrong_digit => "one digit is wrong"
}
