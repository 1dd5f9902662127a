// The names that the letter and the loose ends give to bills, for drawn records.
import messages
import ./bills { Bill }
import ./helpers { Gap, SomeBills, SomeReadings, drawn_household, outcome }
import ./household { Household }
import ./letter { write_letter }

with Intl = messages.English {}

// The README's rule, for the first three months of 1970. It calls none of the rules.
fn month_and_dates(bill: Bill) -> (Text, Text) {
  middle = month_and_day((bill.from + bill.to) / 2)
  (from, to) = (month_and_day(bill.from), month_and_day(bill.to))
  ("{middle.0} 1970", " ({from.0[..3]} {from.1} – {to.0[..3]} {to.1})")
}

fn month_and_day(day: Int) -> (Text, Int) {
  if day < 31 { return ("January", day + 1) }
  if day < 59 { ("February", day - 30) } else { ("March", day - 58) }
}

test "a month in the letter or the loose ends is one bill's, or else has a bill's dates after it" (
  drawn: SomeBills,
  steps: SomeReadings,
  opens_on_estimate: Bool?,
  settled_up_to: Gap?,
) {
  household = Household { ..drawn_household(drawn, steps, opens_on_estimate), settled_up_to }
  (found, ends) = outcome(household)
  notes = if found.has_result() { write_letter(household, found, [], 0).notes } else { [] }
  names = household.bills.all.map(bill => month_and_dates(bill))
  for (month, _) in names {
    dates = names.filter(it => it.0 == month).map(it => it.1)
    for after in (ends + notes).join("\n").split_text(month)[1..] {
      expect if dates.size == 1 {
        not after.starts_with(" (")
      } else {
        dates.any(it => after.starts_with(it))
      }
    }
  }

  // Those that the letter couldn't check are each named once, and no other is.
  unchecked = notes.filter(note => note.starts_with("I could not check")).join(" ")
  for line in found.lines {
    (month, dates) = month_and_dates(line.bill)
    name = if names.count(it => it.0 == month) == 1 { month } else { month + dates }
    expect unchecked.split_text(name).size - 1
      == if found.has_result() and not line.is_repriced() { 1 } else { 0 }
  }
}
