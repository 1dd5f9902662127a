import ./days { on }
import ./helpers { reading }
import ./readings { Reading, trusted_marks }

fn january(readings: [Reading], days: Int) -> List<Int?> {
  timeline = Timeline.of(trusted_marks(readings)) else panic("the readings conflict")
  List.filled_by(days, i => timeline.use_on(on("2026-01-01") + i))
}

test "use is spread evenly, in whole units, and only between readings" {
  expect january([reading("2026-01-02", 100), reading("2026-01-05", 110)], 5)
    == [none, 3, 3, 4, none]
}

test "the days round a replacement aren't measured without the old meter's last reading" {
  readings = [
    reading("2026-01-01", 5000),
    reading("2026-01-02", 5007),
    reading("2026-01-04", 2, event: :new_meter),
    reading("2026-01-05", 11),
  ]
  expect january(readings, 4) == [7, none, none, 9]
}

test "nothing is measured with one reading, or none" {
  expect january([], 1) == [none]
  expect january([reading("2026-01-01", 5)], 1) == [none]
}

test "readings that contradict each other make no timeline" {
  marks = trusted_marks([reading("2026-01-01", 500), reading("2026-02-01", 400)])
  expect Timeline.of(marks) is none
}
