// Running totals of use, by the meter and by the bills, for the chart that compares them.
import ../rules/bills { Bill }
import ../rules/days { Day, date_of, day_of }
import ../rules/periods { Period, assigned_on, periods_of }
import ../rules/timeline { Timeline }
import ./axis { percent_of }

pub data Point { day: Day, units: Int }

// A straight piece of the meter's line. Where it isn't measured, it follows the bills.
pub data Piece { from: Point, to: Point, is_measured: Bool }

// A bill's piece of the billed line, and the points on the meter's line over the same days.
pub data Billed { from: Point, to: Point, used: List<Point> }

pub data Running { points: List<Point>, pieces: List<Piece>, bills: List<Billed> }
  where points.size >= 2

// It's none until there are two days to draw between.
pub fn Running.of(timeline: Timeline, bills: [Bill]) -> Running? {
  corners = timeline.marks.map(mark => mark.day) + bills.flat_map(bill => [bill.from, bill.to])
  periods = periods_of(bills, timeline)
  var points = List<Point>(), pieces = List<Piece>()
  for day in corners.sorted() {
    from = points.last() else Point { day, units: 0 }
    if from.day == day and not points.is_empty() { continue }
    to = Point { day, units: from.units + use_between(timeline, periods, from.day, day) }
    if from.day < day {
      pieces.push(Piece { from, to, is_measured: timeline.use_on(from.day) is not none })
    }

    points.push(to)
  }

  if points.size < 2 { return none }
  Running { points, pieces, bills: billed_line(points, bills) }
}

// No reading is taken, and no bill starts or ends, between `from` and `to`.
fn use_between(timeline: Timeline, periods: [Period], from: Day, to: Day) -> Int {
  at = periods.find_where(it => it.from <= from < it.to)
  var units = 0
  for day in from..to {
    units += if at is some(i) {
      assigned_on(periods[i], timeline, day)
    } else {
      timeline.use_on(day) else 0
    }
  }

  units
}

// The line starts on the meter's, and keeps its distance from that over days that have no bill.
fn billed_line(points: [Point], bills: [Bill]) -> List<Billed> {
  var line = List<Billed>(), lead = 0
  for bill in bills {
    used = points.filter(point => bill.from <= point.day <= bill.to)
    from = Point { day: bill.from, units: used[0].units + lead }
    to = Point { day: bill.to, units: from.units + bill.units }
    lead = to.units - used[used.size - 1].units
    line.push(Billed { from, to, used })
  }

  line
}

fn Running.first(self) -> Point { @points[0] }
fn Running.last(self) -> Point { @points[@points.size - 1] }

pub fn Running.highest(self) -> Int {
  max(@last().units, @bills.map(bill => max(bill.from.units, bill.to.units)).max() else 0)
}

pub fn Running.units_by(self, day: Day) -> Int {
  @points.first_where(point => point.day == day)?.units else panic("every reading has a point")
}

pub fn Running.percent_across(self, day: Day) -> F64 {
  percent_of(day - @first().day, @last().day - @first().day)
}

// The first days of at most six months, evenly spaced.
pub fn Running.month_starts(self) -> List<Day> {
  months = date_of(@first().day).year_month().through(date_of(@last().day).year_month())
  starts = months.filter_map(month => day_of(month.first_day())).filter(day => day >= @first().day)
  starts.chunks(max(starts.size.ceil_div(6), 1)).map(chunk => chunk[0])
}
