import ../rules/helpers { bill, reading }
import ../rules/readings { trusted_marks }

test "the billed line keeps its distance over a gap, and fills in where there are no readings" {
  marks = trusted_marks([reading("2026-01-01", 0), reading("2026-02-10", 400)])
  timeline = Timeline.of(marks) else panic("they agree")
  bills = [bill("2026-01-11", "2026-01-21", 30, 0), bill("2026-01-31", "2026-02-20", 60, 0)]
  running = Running.of(timeline, bills) else panic("there's something to draw")
  expect running.points.map(point => point.units) == [0, 100, 200, 300, 400, 430]
  expect running.pieces.map(piece => piece.is_measured) == [true, true, true, true, false]
  expect running.bills.map(it => (it.from.units, it.to.units)) == [(100, 130), (230, 290)]
}

expect Running.of(Timeline.empty(), []) is none
