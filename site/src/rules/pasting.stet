// Reads a list of readings that's pasted from a spreadsheet or a note, one to a line.
import time
import unicode
import ./days { Day }
import ./entries { Mistake, mistake, past_day }
import ./readings { Dial, Reading }

const separators = ascii_set(" \t,;:\"")
const column_ends = ascii_set("\t,;")
const digits = ascii_set("0123456789")

// A line is a date, a number and perhaps a note. One bad line refuses them all, so that none is
// lost unnoticed.
pub fn parse_readings(text: Str, is_month_first: Bool, today: Day) -> List<Reading> {
  var readings = List<Reading>()
  for index, line in text.lines() {
    if is_blank_or_headings(index, line) { continue }
    reading = parse_line(line, is_month_first, today) catch e { fail on_line(index, e) }
    readings.push(reading)
  }

  readings
}

// A first line with no digits is taken for headings.
pub fn is_blank_or_headings(index: Int, line: Str) -> Bool {
  line.is_blank() or (index == 0 and line.bytes.find_in(digits) is none)
}

pub fn on_line(index: Int, problem: Mistake) -> Mistake {
  mistake("Line {index + 1}: {problem.message}")
}

fn parse_line(line: Str, is_month_first: Bool, today: Day) -> Reading {
  row = without_separators(line)
  date_size = row.bytes.find_in(separators) else row.size
  date = parse_date(row[..date_size], is_month_first)
    else fail mistake("Start with a date, such as 2026-03-09.")
  dial_start = row.bytes.skip(date_size, separators)
  gap = row[date_size..dial_start]
  if gap.bytes.count(byte => column_ends.has(byte)) > 1 {
    fail mistake("The column after the date is empty. Put the meter's number there.")
  }

  // Straight after a comma, the next one ends the column, and isn't between thousands.
  (dial, rest) = parse_dial(row[dial_start..], may_have_commas: not gap.ends_with(","))
    else fail mistake(
      "Put the meter's number after the date, with no tenths or other number after it."
    )
  if says_estimated(rest) {
    fail mistake(
      "Its note says that it's an estimate, and estimates aren't readings. Leave it out."
    )
  }

  note = without_separators(rest).trim().replace("\"", "")
  Reading { id: 0, day: past_day(date, "the date", today), dial, note }
}

fn says_estimated(note: Str) -> Bool {
  words = unicode.split_where(note, char => not unicode.is_word_char(char))
  words.any(word => word.lower_ascii() is "e" | "est" | "estimate" | "estimated")
}

fn without_separators(text: Str) -> Str { text[text.bytes.skip(0, separators)..] }

pub fn parse_date(text: Str, is_month_first: Bool) -> time.Date? {
  parts =
    text.replace("/", "-").replace(".", "-").split('-').list().map(part => part.parse_digits(10))
  [some(first), some(second), some(third)] = parts else return none
  if first > 31 { return time.Date.of(first, second, third) }
  year = if third < 100 { 2000 + third } else { third }
  if is_month_first { time.Date.of(year, first, second) } else { time.Date.of(year, second, first) }
}

// Returns the number, and what follows it.
fn parse_dial(text: Str, may_have_commas: Bool) -> (Dial, Str)? {
  var end = text.bytes.skip(0, digits)
  is_grouped = may_have_commas and 1 <= end <= 3
  while is_grouped and text.bytes.get(end) == ',' and text.bytes.skip(end + 1, digits) == end + 4 {
    end += 4
  }

  // More digits, as in "98 742" or "98.742", would mean that this is only part of the number.
  rest = text[end..]
  if rest.bytes.get(0) is some(next) and not separators.has(next) { return none }
  if rest.bytes.get(0) != '\t' and rest.bytes.get(1) is some(after) and after.is_digit() {
    return none
  }

  (try Dial.of(try text[..end].replace(",", "").to_int()), rest)
}
