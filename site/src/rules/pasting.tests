import ./days { date_of, on }
import ./entries { Mistake }

fn parsed(text: Str, is_month_first: Bool = true) -> List<Text> {
  readings = parse_readings(text, is_month_first, on("2027-01-01"))
  readings.map(it => "{date_of(it.day)} {it.dial} {it.note}".trim())
}

test "rows can come from a spreadsheet, a CSV file or a note" {
  expect parsed(
    "Date\tReading\n2026-03-09\t00418\t2 degrees\n\n3/10/26,\"1,418\"\r\n2026/3/11: 1419 é"
  ) == ["2026-03-09 418 2 degrees", "2026-03-10 1418", "2026-03-11 1419 é"]
  expect parsed("3.10.2026;77", is_month_first: false) == ["2026-10-03 77"]
}

test "a line that could be misunderstood is refused" {
  number = each("98.742", "98 742", "418,5", "-4", "", "123456789")
  expect parsed("2026-01-01 1\n2026-03-09 {number}") fails Mistake { .. }
}

test "a third column is never taken for the reading, or for part of it" {
  row = each("2026-01-31,41300,300", "2026-01-31,418,300", "2026-01-31,,300", "2026-01-31\t\t300")
  expect parsed("Date,Reading,Used\n{row}") fails Mistake { .. }
}

test "a date that doesn't exist, or hasn't come yet, is refused" {
  expect parsed("{each("2026-02-30", "2027-01-02", "13/1/2026")} 5") fails Mistake { .. }
}

test "whatever is written reads back" (day: Day, dial: Dial) {
  expect parse_readings("{date_of(day)}, {dial.with_commas()}", true, day)
    == [Reading { id: 0, day, dial }]
}

type Used = Int where 0 <= it <= 1200

test "a row is read as the number in its second cell, or else is refused" (dial: Dial, used: Used) {
  separator = each("\t", ",", ";")
  grouped = if separator == "," { "\"{dial.with_commas()}\"" } else { dial.with_commas() }
  cell = each("{dial}", grouped, "")
  third = each("", "{separator}{used}", "{separator}In the rain")
  readings = parse_readings("1970-01-01{separator}{cell}{third}", true, 0) catch _ {
    // Outside a tab-separated list, a number that follows the reading could be its tenths.
    expect cell.is_empty() or (separator != "\t" and third == "{separator}{used}")
    return
  }

  expect not cell.is_empty() and readings.map(it => it.dial) == [dial]
}

test "no text makes it panic" (text: Text) {
  _ = parsed(text) catch _ { return }
  _ = parsed("2026-01-01 1{text}") catch _ { return }
}

// Whether each word says that a row is an estimate.
table Word | text: Str   | is_estimate: Bool {
  e        | "e"         | true
  est      | "Est"       | true
  estimate | "estimate"  | true
  past     | "estimated" | true
  west     | "west"      | false
  estuary  | "estuary"   | false
  actual   | "A"         | false
  slip     | "E4"        | false
  accented | "fée"       | false
}

type FewWords = List<Word> where it.size <= 3

test "a row is refused just when a word of its note says that it's an estimate" (words: FewWords) {
  (before, between, after) = each(
    (" ", " ", ""),
    ("\t", "\t", "\r"),
    (",\"", "\",\"", "\""),
    (" (", "./", ")"),
    ("; “", "—", "”"),
  )
  note = words.map(word => "{word.text}").join(between)
  rows = "2026-01-01 1\n2026-03-09 418{before}{each(note, note.upper_ascii())}{after}"
  if words.any(word => word.is_estimate) {
    expect parsed(rows) fails Mistake { message } and message.starts_with("Line 2: ")
  } else {
    expect parsed(rows).size == 2
  }
}
