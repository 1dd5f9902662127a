import ./bills { Bill }
import ./helpers {
  Drawn, DrawnReading, Short, drawn_bills, drawn_readings, four_bills, reading, statement_of,
  tiered,
}
import ./rates { Rate }
import ./readings { trusted_marks }

type FewBills = List<Drawn> where it.size <= 7
type FewReadings = List<DrawnReading> where it.size <= 6

// No two drawn readings share a day.
fn is_measured(day: Int, readings: [Reading]) -> Bool {
  before = readings.last_where(it => it.is_trusted and it.day <= day) else return false
  after = readings.first_where(it => it.is_trusted and it.day > day) else return false
  not readings.any(it => it.event == :new_meter and before.day < it.day <= after.day)
}

// The first and last days of each corrected run that has unmeasured days.
fn partly_measured_runs(lines: [Line], readings: [Reading]) -> List<(Day, Day)> {
  var runs = List<(Day, Day)>()
  for line in lines {
    run = line.run else continue
    days = List.filled_by(run.last.to - run.first.from, nth => run.first.from + nth)
    if line.is_repriced() and not days.all(day => is_measured(day, readings)) {
      runs.push((run.first.from, run.last.to))
    }
  }

  runs
}

test "the missing reads are those that README gives, in order, each for a reason that's true of it" (
  drawn: FewBills,
  steps: FewReadings,
  rate_from: Short,
) {
  (bills, readings) = (drawn_bills(drawn), drawn_readings(steps))
  timeline = Timeline.of(trusted_marks(readings)) else panic("the readings only rise")
  lines = statement_of(bills, readings, [Rate { from: each(0, rate_from), top_price: 0.10 }]).lines
  runs = partly_measured_runs(lines, readings)
  corrected = lines.filter(line => line.is_repriced())
  excess = corrected.sum(line => if line.run is none { 0 } else { line.units - line.bill.units })

  var expected = List<Day>()
  for day in 0..70 {
    if excess == 0 or readings.any(it => it.is_trusted and it.day == day) { continue }
    is_read = bills[0].from == day or bills.any(bill => bill.to == day and not bill.is_estimated)
    sides = corrected.count(line => line.bill.from == day or line.bill.to == day)
    slips_across = is_read and sides == 1 and is_measured(day, readings)
    if slips_across or runs.any(((from, to)) => from == day or to == day) { expected.push(day) }
  }

  found = find_missing_reads(lines, timeline, readings, [])
  expect found.map(read => read.day) == expected
  for read in found {
    day = read.day
    expect match read.reason {
      :spread_across => is_measured(day - 1, readings) and is_measured(day, readings)
      :unmeasured_before => not is_measured(day - 1, readings) and runs.any(run => run.1 == day)
      :unmeasured_after => not is_measured(day, readings) and runs.any(run => run.0 == day)
    }
  }
}

test "a trusted reading's day isn't asked for, even if a preview leaves that reading out" {
  bills = [Bill { ..four_bills[0], units: 350 }, four_bills[1], four_bills[2], four_bills[3]]
  mended = [reading("2026-01-01", 1000), reading("2026-03-02", 1600)]
  timeline = Timeline.of(trusted_marks(mended)) else panic("they agree")
  lines = statement_of(bills, mended, [tiered("2026-01-01")]).lines
  found = find_missing_reads(lines, timeline, mended + [reading("2026-01-31", 7)], [])
  expect found.map(read => read.day) == [bills[3].to]
}

// The utility read 1,250 on Jan 31, when the meter showed 1,300. README names both cases.
test "a misread is still counted again where no read could be asked for" {
  (january, april) = (Bill { ..four_bills[0], units: 250 }, Bill { ..four_bills[3], units: 750 })
  across_two_meters = [
    reading("2026-03-02", 1600),
    reading("2026-04-01", 0, event: :new_meter),
    reading("2026-05-01", 300),
  ]
  readings =
    [reading("2026-01-01", 1000), reading("2026-01-31", 1300)] + across_two_meters[..each(0, 3)]
  timeline = Timeline.of(trusted_marks(readings)) else panic("they agree")
  found =
    statement_of([january, four_bills[1], four_bills[2], april], readings, [tiered("2026-01-01")])
  expect found.paid_units() == 1250
    and find_missing_reads(found.lines, timeline, readings, []) == []
}
