// Checks what's been entered in a form, and says what's wrong with it in the owner's words.
import time
import ./days { Day, day_of }

pub data Mistake { message: Text }

pub fn mistake(message: Str) -> Mistake { Mistake { message } }

// `what` names the date, as in "the date of the reading".
pub fn any_day(date: time.Date?, what: Str) -> Day {
  given = date else fail mistake("Enter {what}.")
  day_of(given) else fail mistake("Check the year in {what}.")
}

pub fn past_day(date: time.Date?, what: Str, today: Day) -> Day {
  day = any_day(date, what)
  if day > today { fail mistake("Check {what}, which is in the future.") }
  day
}
