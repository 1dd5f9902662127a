// Two readings with the same date and number say no more than one does.
import ./answers { Answers }
import ./fixes { fixed }
import ./logbook { Changeover, Logbook }
import ./questions { review }
import ./readings { Event, Reader, Reading, counted_events, trusted_marks }
import ./timeline { Timeline }

// Each day's measured use, and the turns and replacements that the letter lists.
fn figures(readings: [Reading]) -> (List<Int?>, List<Event>)? {
  timeline = try Timeline.of(trusted_marks(readings))
  uses: List<Int?> = List.filled_by(160, day => timeline.use_on(day).map(units => Int(units)))
  (uses, counted_events(timeline.marks).filter(event => event != :nothing))
}

// With so few days and numbers, readings often share both.
type Few = Int where 0 <= it <= 3
type FewReadings = List<(Few, Few, Event, Reader, Bool)> where it.size <= 5

test "while the readings agree, an unmarked copy of a trusted one changes no figure" (
  entries: FewReadings,
) {
  var logbook = Logbook()
  for (day, dial, event, reader, is_trusted) in entries {
    logbook.add(Reading { id: 0, day, dial, event, reader, is_trusted })
  }

  before = figures(logbook.all) else return
  for original in logbook.all.filter(it => it.is_trusted) {
    var after = copy logbook
    after.add(Reading { id: 0, day: original.day, dial: original.dial })
    expect figures(after.all) == before
  }
}

type Start = Int where 0 <= it <= 99_000

// The meter turns 10 units a day, and is read every 30. On the fourth reading, it's a new meter
// that started from `start`, or the dial has rolled over.
fn readings_of(start: Start?) -> List<Reading> {
  List.filled_by(6, i => {
    dial = if i < 3 { 99_200 + 300 * i } else { (start else 100) + 300 * (i - 3) }
    Reading {
      id: 10 + 2 * i,
      day: 30 * i,
      dial: if i < 3 and start is not none { dial - 50_000 } else { dial },
    }
  })
}

// The second reading may be the bill's, which comes first, or an entry from before or after.
test "a second reading that agrees changes no question about a new meter or a rollover" (
  start: Start?,
  reader: Reader,
) {
  alone = readings_of(start)
  question = review(alone, [], Answers {}).questions.first() else return
  :fix(fix) = question.suggestion else return
  if fix is not :new_meter | :rollover { return }
  original = alone[each(2, 3, 4)]
  id = each(-1, original.id - 1, original.id + 1)
  both = (alone + [Reading { ..original, id, reader }]).sorted_by(it => it.id)
  asked = review(both, [], Answers {}).questions
  expect asked.map(it => (it.suggestion, it.reading.day))
    == [(question.suggestion, question.reading.day)]

  // The answer does for both, whichever of them was there when it was given.
  expected = figures(alone.map(it => if it == question.reading { fixed(it, fix) } else { it }))
  for answered in [question.reading, asked[0].reading] {
    expect figures(both.map(it => if it == answered { fixed(it, fix) } else { it })) == expected
  }
}

type Day30 = Int where 0 <= it <= 30

test "a changeover measures every day, whichever readings agree, even its own two" (
  day: Day30,
  is_first_marked: Bool,
  is_marked_trusted: Bool,
) {
  old_last = 5000 + 10 * day
  new_first = each(0, old_last)
  var logbook = Logbook()
  logbook.add(Reading { id: 0, day: 0, dial: 5000 })
  for is_marked in [is_first_marked, not is_first_marked] {
    logbook.add(Reading {
      id: 0,
      day: 30,
      dial: new_first + 10 * (30 - day),
      event: if is_marked { :new_meter } else { :nothing },
      is_trusted: is_marked_trusted or not is_marked,
    })
  }

  logbook.add(Reading { id: 0, day: 60, dial: new_first + 10 * (60 - day) })
  seen = trusted_marks(logbook.all)
  logbook.add_changeover(seen[0], seen[1], Changeover { day, old_last, new_first })
  (uses, events) = figures(logbook.all) else panic("the readings conflict")
  expect uses[..60].all(units => units == 10) and events == [:new_meter]
}
