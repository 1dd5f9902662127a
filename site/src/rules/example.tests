import ./answering { take_suggestion }
import ./questions { Suggestion }

test "any change to one of the example's readings is someone's own, unless it's an answer" (
  suggestion: Suggestion,
  note: Text,
  reader: Reader,
) {
  var household = example()
  was = household.readings.all[each(0, 3, 14)]
  take_suggestion(edit household.readings, was.id, suggestion)
  answered = household.readings.get(was.id) else panic("an answer deletes no reading")
  expect not has_own_entries(household)

  edited = match each(0..4) {
    0 => Reading { ..answered, note }
    1 => Reading { ..answered, reader }
    2 => Reading { ..answered, day: was.day + 1 }
    else => Reading { ..answered, dial: was.dial + 1, first_written: none }
  }

  household.readings.update(edited)
  expect has_own_entries(household) == (edited != answered)
}
