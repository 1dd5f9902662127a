// The rules count in whole days. A reading is taken to be from the very start of its day, so a
// period from one date to another includes the first and leaves out the second.
import time

// Days since January 1, 1970, up to the end of 2099. A year outside those is a slip in typing.
pub type Day = Int where 0 <= it <= 47_481

pub fn day_of(date: time.Date) -> Day? { Day.of(date.day_number()) }

pub fn date_of(day: Day) -> time.Date { time.Date.from_day_number(day) }

// For a date that's written in the source, as 2026-03-09.
pub fn on(date: Str) -> Day {
  parsed = time.Date.parse(date) else panic("that isn't a date")
  day_of(parsed) else panic("that date is out of range")
}

expect on("1970-01-01") == 0 and on("2099-12-31") == 47_481
expect on("2024-03-01") - on("2024-02-01") == 29
