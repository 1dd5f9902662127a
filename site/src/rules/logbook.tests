import ./days { on }
import ./helpers { reading }
import ./readings { Step, step, trusted_marks }

test "a changeover on the day that the new meter was first read adds only the old one's last" {
  var logbook = Logbook()
  logbook.add(reading("2026-01-01", 5000))
  logbook.add(reading("2026-01-20", 3, event: :new_meter))
  seen = trusted_marks(logbook.all)
  logbook.add_changeover(seen[0], seen[1], Changeover {
    day: on("2026-01-20"),
    old_last: 5300,
    new_first: 3,
  })

  marks = trusted_marks(logbook.all)
  expect marks.size == 3 and step(marks[0], marks[1]) == :used(300)
  expect step(marks[1], marks[2]) == :replaced
}

// The changeover is between the first two trusted readings.
fn steps_after_changeover(before: Logbook) -> List<Step> {
  var logbook = copy before
  seen = trusted_marks(logbook.all)
  changeover = Changeover { day: on("2026-01-10"), old_last: 5100, new_first: 0 }
  logbook.add_changeover(seen[0], seen[1], changeover)
  marks = trusted_marks(logbook.all)
  List.filled_by(marks.size - 1, i => step(marks[i], marks[i + 1]))
}

test "pinning down one changeover keeps the next, on the day of the reading after it" {
  var logbook = Logbook()
  logbook.add(reading("2026-01-01", 5000))
  logbook.add(Reading { ..reading("2026-01-20", 7, event: :new_meter), is_trusted: false })
  logbook.add(reading("2026-03-01", 500))
  logbook.add(reading("2026-03-01", 0, event: :new_meter))
  expect steps_after_changeover(logbook) == [:used(100), :replaced, :used(500), :replaced]
}

test "a changeover takes the place of one that was set aside on the old meter's last day" {
  var logbook = Logbook()
  logbook.add(reading("2026-01-01", 5000))
  logbook.add(Reading { ..reading("2026-01-01", 7, event: :new_meter), is_trusted: false })
  logbook.add(reading("2026-03-01", 500))
  expect steps_after_changeover(logbook) == [:used(100), :replaced, :used(500)]
}

test "saving a form keeps a reading's trust, and brings it back if it was deleted meanwhile" {
  var logbook = Logbook()
  logbook.add(reading("2026-01-01", 5000))
  entered = Reading { ..logbook.all[0], dial: 5001 }
  logbook.set_trust(entered.id, false)
  logbook.amend(entered)
  expect logbook.all == [Reading { ..entered, is_trusted: false }]
  logbook.remove(entered.id)
  logbook.amend(entered)
  expect logbook.all == [entered]
}
