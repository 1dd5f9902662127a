// One replacement, whose mark can end up on more than one of the new meter's readings.
import ./answering { take_suggestion }
import ./answers { Answers }
import ./helpers { Gap }
import ./logbook { Logbook }
import ./questions { review }
import ./readings { Event, Reading, Seen }

type Days = List<Gap> where it.size <= 8

// Both meters turn 10 units a day.
test "in whatever order readings are entered and answered for, one new meter is counted once" (
  days: Days,
  replaced_on: Gap,
) {
  var logbook = Logbook()
  logbook.add(Reading { id: 0, day: 0, dial: 45_000 })
  for day in days {
    dial = if day < replaced_on { 45_000 + 10 * day } else { 10 * (day - replaced_on) }
    logbook.add(Reading { id: 0, day, dial })
    for _ in 0..2 {
      question = review(logbook.all, [], Answers {}).questions.first() else continue
      take_suggestion(edit logbook, question.reading.id, question.suggestion)
    }
  }

  found = review(logbook.all, [], Answers {})
  on_new_meter = days.filter(day => day >= replaced_on)
  expect found.questions == [] and logbook.count_new_meters() == min(on_new_meter.size, 1)
  for day in (on_new_meter.min() else 0)..(on_new_meter.max() else 0) {
    expect found.timeline.use_on(day) == 10
  }
}

fn asked_about(logbook: Logbook, answers: Answers = Answers {}) -> List<Int> {
  questions = review(logbook.all, [], answers).questions
  questions.filter(it => it.suggestion == :same_meter).map(it => it.reading.id)
}

type Few = Int where 0 <= it <= 3
type FewReadings = List<(Few, Event, Bool, Bool)> where it.size <= 6

test "it's asked of each trusted mark that follows a replacement, unless the number fell" (
  entries: FewReadings,
) {
  var logbook = Logbook(), before: Reading? = none, expected = List<Int>()
  for day, (dial, event, is_trusted, is_confirmed) in entries {
    was_replaced = logbook.all.any(it => it.event == :new_meter)
    reading = Reading { id: day + 1, day, dial, event, is_trusted, is_confirmed }
    logbook.add(reading)
    if not is_trusted { continue }
    if event == :new_meter and was_replaced and before is some(last) and last.dial <= dial {
      expected.push(reading.id)
    }

    before = reading
  }

  if not review(logbook.all, [], Answers {}).is_preview { expect asked_about(logbook) == expected }
}

// The second mark is on the reading with id 3.
fn marked_twice() -> Logbook {
  var logbook = Logbook()
  logbook.add(Reading { id: 0, day: 0, dial: 45_000 })
  logbook.add(Reading { id: 0, day: 30, dial: 200, event: :new_meter })
  logbook.add(Reading { id: 0, day: 90, dial: 800, event: :new_meter, note: "By flashlight" })
  logbook
}

test "it isn't asked if the old meter was read that day too, or about a mark that was kept" {
  var logbook = marked_twice()
  expect asked_about(logbook, answers: Answers { new_meters: [Seen { day: 90, dial: 800 }] }) == []
  expect asked_about(logbook, answers: Answers { new_meters: [Seen { day: 90, dial: 801 }] }) == [3]
  logbook.add(Reading { id: 0, day: 90, dial: 790 })
  expect asked_about(logbook) == []
}

test "a second reading that agrees doesn't hide it, and a yes clears that day's mark and no more" (
  event: Event,
) {
  var logbook = marked_twice()
  logbook.add(Reading { id: 0, day: 90, dial: 800, event })
  expect asked_about(logbook) == [3]
  expected = logbook.all.map(it => {
    if it.day == 90 and it.event == :new_meter { Reading { ..it, event: :nothing } } else { it }
  })

  take_suggestion(edit logbook, 3, :same_meter)
  expect logbook.all == expected
}
