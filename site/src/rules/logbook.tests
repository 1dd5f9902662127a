import ./days { on }
import ./helpers { reading }
import ./readings { Event, Step, step, trusted_marks }
import ./timeline { Timeline }

test "a changeover on the day that the new meter was first read adds only the old one's last" {
  var logbook = Logbook()
  logbook.add(reading("2026-01-01", 5000))
  logbook.add(reading("2026-01-20", 3, event: :new_meter))
  seen = trusted_marks(logbook.all)
  logbook.add_changeover(seen[0], seen[1], Changeover {
    day: on("2026-01-20"),
    old_last: 5300,
    new_first: 3,
  })

  marks = trusted_marks(logbook.all)
  expect marks.size == 3 and step(marks[0], marks[1]) == :used(300)
  expect step(marks[1], marks[2]) == :replaced
}

// The changeover is between the first two trusted readings.
fn steps_after_changeover(before: Logbook) -> List<Step> {
  var logbook = copy before
  seen = trusted_marks(logbook.all)
  changeover = Changeover { day: on("2026-01-10"), old_last: 5100, new_first: 0 }
  logbook.add_changeover(seen[0], seen[1], changeover)
  marks = trusted_marks(logbook.all)
  List.filled_by(marks.size - 1, i => step(marks[i], marks[i + 1]))
}

test "pinning down one changeover keeps the next, on the day of the reading after it" {
  var logbook = Logbook()
  logbook.add(reading("2026-01-01", 5000))
  logbook.add(Reading { ..reading("2026-01-20", 7, event: :new_meter), is_trusted: false })
  logbook.add(reading("2026-03-01", 500))
  logbook.add(reading("2026-03-01", 0, event: :new_meter))
  expect steps_after_changeover(logbook) == [:used(100), :replaced, :used(500), :replaced]
}

test "a changeover takes the place of one that was set aside on the old meter's last day" {
  var logbook = Logbook()
  logbook.add(reading("2026-01-01", 5000))
  logbook.add(Reading { ..reading("2026-01-01", 7, event: :new_meter), is_trusted: false })
  logbook.add(reading("2026-03-01", 500))
  expect steps_after_changeover(logbook) == [:used(100), :replaced, :used(500)]
}

test "saving a form keeps a reading's trust, and brings it back if it was deleted meanwhile" {
  var logbook = Logbook()
  logbook.add(reading("2026-01-01", 5000))
  entered = Reading { ..logbook.all[0], dial: 5001 }
  logbook.set_trust(entered.id, false)
  logbook.amend(entered)
  expect logbook.all == [Reading { ..entered, is_trusted: false }]
  logbook.remove(entered.id)
  logbook.amend(entered)
  expect logbook.all == [entered]
}

type FewDays = Int where 0 <= it <= 3
type Visits = List<(FewDays, Bool, Bool)> where it.size <= 7

// Every meter turns 10 units a day, and each shows 1,000 more than the one before.
fn dial_on(day: Day, meter: Int) -> Dial { 1000 * meter + 10 * day }

fn logbook_of(visits: Visits) -> Logbook {
  var logbook = Logbook(), day = 0, meter = 0
  logbook.add(Reading { id: 0, day, dial: 0 })
  for (gap, is_replaced, is_trusted) in visits {
    // A reading only shares its day with the one before if that's the old meter's last.
    is_same_day = gap == 0 and is_replaced and logbook.all.last()?.event == :nothing
    if not is_same_day { day += max(gap, 1) }
    if is_replaced { meter += 1 }
    event = if is_replaced { Event.new_meter } else { :nothing }
    logbook.add(Reading { id: 0, day, dial: dial_on(day, meter), event, is_trusted })
  }

  logbook
}

test "a changeover measures the days between its two readings, and changes no other day" (
  visits: Visits,
) {
  before = logbook_of(visits)
  was = Timeline.of(trusted_marks(before.all)) else panic("the drawn readings agree")
  for i in 1..was.marks.size {
    (last_seen, first_seen) = (was.marks[i - 1], was.marks[i])
    if last_seen.meter == first_seen.meter or last_seen.day == first_seen.day { continue }
    for day in last_seen.day..=first_seen.day {
      var logbook = copy before
      (old_last, new_first) = (dial_on(day, last_seen.meter), dial_on(day, first_seen.meter))
      logbook.add_changeover(last_seen, first_seen, Changeover {
        day,
        old_last,
        new_first,
      }) catch _ {
        expect logbook == before and before.all.any(it => {
          is_another = not (last_seen.meter < it.dial / 1000 <= first_seen.meter)
          it.day == day and it.event == :new_meter and is_another
        })

        continue
      }

      now = Timeline.of(trusted_marks(logbook.all))
      for each in 0..25 {
        is_between = last_seen.day <= each < first_seen.day
        expect now is some(it)
          and it.use_on(each) == if is_between { some(10) } else { was.use_on(each) }
      }
    }
  }
}
