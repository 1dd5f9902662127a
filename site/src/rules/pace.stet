// How much the household usually uses in a day, and how far some readings stray from that. This
// only guides the page's suggestions, and is never part of a total.
import ./bills { Bill }
import ./readings { Mark, step }

// The days between two neighboring trusted readings of one meter, and their use.
pub data Stretch { units: Int, days: Int } where days > 0

fn Stretch.pace(self) -> F64 { F64(@units) / F64(@days) }

pub fn stretch_between(from: Mark, to: Mark) -> Stretch? {
  :used(units) = step(from, to) else return none
  if from.day < to.day { Stretch { units, days: to.day - from.day } } else { none }
}

fn stretches_of(marks: [Mark]) -> List<Stretch> {
  var stretches = List<Stretch>()
  for i in 1..marks.size {
    if stretch_between(marks[i - 1], marks[i]) is some(stretch) { stretches.push(stretch) }
  }

  stretches
}

// All the bills, as if they were one stretch. Use below zero counts as none.
fn billed_as_stretch(bills: [Bill]) -> Stretch? {
  if bills.is_empty() { return none }
  Stretch { units: max(bills.sum(bill => bill.units), 0), days: bills.sum(bill => bill.days()) }
}

// What a stretch is compared with: the use on all the measured days, and the use billed.
pub type Limit { units: Int, days: Int, billed: Stretch? }

pub fn Limit.of(marks: [Mark], bills: [Bill]) -> Limit {
  stretches = stretches_of(marks)
  Limit {
    units: stretches.sum(stretch => stretch.units),
    days: stretches.sum(stretch => stretch.days),
    billed: billed_as_stretch(bills),
  }
}

// Whether one of the stretches lasts a week, at over three times the daily use on the others.
pub fn Limit.is_passed_by(self, stretch: Stretch) -> Bool {
  var units = @units - stretch.units, days = @days - stretch.days
  if days < 28 and @billed is some(billed) { (units, days) = (billed.units, billed.days) }
  stretch.days >= 7 and stretch.units * days > 3 * units * stretch.days
}

// The ids of the readings that start or end a stretch that's over the limit.
pub fn ends_over_the_limit(marks: [Mark], bills: [Bill]) -> Set<Int> {
  limit = Limit.of(marks, bills)
  var ids = Set<Int>()
  for i in 1..marks.size {
    if stretch_between(marks[i - 1], marks[i]) is some(stretch) and limit.is_passed_by(stretch) {
      ids.add(marks[i - 1].id)
      ids.add(marks[i].id)
    }
  }

  ids
}

// The median, which a few wild readings can't move. One long wild stretch could, so those over
// the limit are left out. The bills help while there are few readings.
pub fn usual_pace(marks: [Mark], bills: [Bill]) -> F64 {
  limit = Limit.of(marks, bills)
  measured = stretches_of(marks)
  var stretches = measured.filter(stretch => not limit.is_passed_by(stretch))
  if (measured.size < 3 or stretches.is_empty()) and limit.billed is some(billed) {
    stretches.push(billed)
  }

  stretches.sort_with((a, b) => a.pace() < b.pace())
  var days_left = (stretches.sum(stretch => stretch.days) + 1) / 2
  for stretch in stretches {
    days_left -= stretch.days
    if days_left <= 0 { return stretch.pace() }
  }

  // With nothing else to go on, suppose that the meter has been running for ten years.
  F64(marks.map(mark => mark.dial).max() else 0) / 3650.0
}

// How many times the usual use this is. The slack keeps a busy day, or a quiet month, from standing
// out.
pub fn Stretch.ratio_to(self, pace: F64) -> F64 {
  expected = pace * F64(@days)
  slack = 0.15 * expected + 2.0 * pace + 2.0
  (F64(@units) + slack) / (expected + slack)
}

// It's 0 for steady use. Twice the usual use adds about 0.4, and so does half of it.
pub fn strangeness(marks: [Mark], pace: F64) -> F64 {
  var total = 0.0
  for stretch in stretches_of(marks) {
    distance = stretch.ratio_to(pace).ln()
    total += distance * distance
  }

  total
}
