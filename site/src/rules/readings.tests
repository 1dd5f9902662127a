import ./helpers { reading }

fn steps(readings: [Reading]) -> List<Step> {
  marks = trusted_marks(readings)
  List.filled_by(max(marks.size - 1, 0), i => step(marks[i], marks[i + 1]))
}

test "readings are compared in date order, without those that are set aside" {
  doubted = Reading { ..reading("2026-02-01", 9), is_trusted: false }
  expect steps([reading("2026-03-01", 700), doubted, reading("2026-01-01", 100)]) == [:used(600)]
}

test "a dial that goes down is a conflict, unless it rolled over" {
  before = reading("2026-01-01", 99_850)
  expect steps([before, reading("2026-02-01", 120)]) == [:conflict]
  expect steps([before, reading("2026-02-01", 120, event: :rollover)]) == [:used(270)]
  expect steps([reading("2026-01-01", 9999), reading("2026-02-01", 0, event: :rollover)])
    == [:used(1)]
}

test "a rollover adds nothing if the dial didn't go down" {
  expect steps([reading("2026-01-01", 20), reading("2026-02-01", 120, event: :rollover)])
    == [:used(100)]
}

test "two readings on one day have to agree" {
  mine = reading("2026-01-01", 500)
  expect steps([mine, Reading { ..mine, id: 1 }]) == [:used(0)]
  expect steps([mine, Reading { ..mine, id: 1, dial: 501 }]) == [:conflict]
}

test "on the day of a replacement, the other reading is the old meter's last" {
  expect steps([
    reading("2026-01-01", 5000),
    reading("2026-01-20", 0, event: :new_meter),
    Reading { ..reading("2026-01-20", 5300), id: 1 },
    reading("2026-02-01", 200),
  ]) == [:used(300), :replaced, :used(200)]
}

test "a replacement still counts when its reading is set aside" {
  first = Reading { ..reading("2026-01-20", 0, event: :new_meter), is_trusted: false }
  expect steps([reading("2026-01-01", 100), first, reading("2026-02-01", 200)]) == [:replaced]
}
