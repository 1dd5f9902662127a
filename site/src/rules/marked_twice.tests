// One replacement, whose mark can end up on more than one of the new meter's readings.
import ./answers { Answers }
import ./helpers { Gap }
import ./logbook { Logbook }
import ./questions { fixed, review }
import ./readings { Reading }

type Days = List<Gap> where it.size <= 8

// Both meters turn 10 units a day.
test "in whatever order readings are entered and answered for, one new meter is counted once" (
  days: Days,
  replaced_on: Gap,
) {
  var logbook = Logbook()
  logbook.add(Reading { id: 0, day: 0, dial: 45_000 })
  for day in days {
    dial = if day < replaced_on { 45_000 + 10 * day } else { 10 * (day - replaced_on) }
    logbook.add(Reading { id: 0, day, dial })
    for _ in 0..2 {
      question = review(logbook.all, [], Answers {}).questions.first() else continue
      logbook.update(fixed(question.reading, question.fix))
    }
  }

  found = review(logbook.all, [], Answers {})
  on_new_meter = days.filter(day => day >= replaced_on)
  expect found.questions == [] and logbook.count_new_meters() == min(on_new_meter.size, 1)
  for day in (on_new_meter.min() else 0)..(on_new_meter.max() else 0) {
    expect found.timeline.use_on(day) == 10
  }
}
