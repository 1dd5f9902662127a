// How much the household usually uses in a day, and how far some readings stray from that. This
// only guides the page's suggestions, and is never part of a total.
import ./bills { Bill }
import ./readings { Mark, step }

pub data Span { units: Int, days: Int } where days > 0

fn Span.pace(self) -> F64 { F64(@units) / F64(@days) }

pub fn span_between(from: Mark, to: Mark) -> Span? {
  :used(units) = step(from, to) else return none
  if from.day < to.day { Span { units, days: to.day - from.day } } else { none }
}

fn spans_of(marks: [Mark]) -> List<Span> {
  var spans = List<Span>()
  for i in 1..marks.size {
    if span_between(marks[i - 1], marks[i]) is some(span) { spans.push(span) }
  }

  spans
}

// All the bills as one span. Use below zero counts as none.
fn billed_span(bills: [Bill]) -> Span? {
  if bills.is_empty() { return none }
  Span { units: max(bills.sum(bill => bill.units), 0), days: bills.sum(bill => bill.days()) }
}

// What a stretch is compared with: the use on all the measured days, and the use billed.
pub type Limit { units: Int, days: Int, billed: Span? }

pub fn Limit.of(marks: [Mark], bills: [Bill]) -> Limit {
  spans = spans_of(marks)
  Limit {
    units: spans.sum(span => span.units),
    days: spans.sum(span => span.days),
    billed: billed_span(bills),
  }
}

// Whether one of the measured spans lasts a week, at over three times the daily use on the others.
pub fn Limit.is_passed_by(self, span: Span) -> Bool {
  var units = @units - span.units, days = @days - span.days
  if days < 28 and @billed is some(billed) { (units, days) = (billed.units, billed.days) }
  span.days >= 7 and span.units * days > 3 * units * span.days
}

// The ids of the readings that start or end a stretch that's over the limit.
pub fn ends_over_the_limit(marks: [Mark], bills: [Bill]) -> Set<Int> {
  limit = Limit.of(marks, bills)
  var ids = Set<Int>()
  for i in 1..marks.size {
    if span_between(marks[i - 1], marks[i]) is some(span) and limit.is_passed_by(span) {
      ids.add(marks[i - 1].id)
      ids.add(marks[i].id)
    }
  }

  ids
}

// The median, which a few wild readings can't move. One long wild span could, so those over the
// limit are left out. The bills help while there are few readings.
pub fn usual_pace(marks: [Mark], bills: [Bill]) -> F64 {
  limit = Limit.of(marks, bills)
  measured = spans_of(marks)
  var spans = measured.filter(span => not limit.is_passed_by(span))
  if (measured.size < 3 or spans.is_empty()) and limit.billed is some(billed) { spans.push(billed) }

  spans.sort_with((a, b) => a.pace() < b.pace())
  var days_left = (spans.sum(span => span.days) + 1) / 2
  for span in spans {
    days_left -= span.days
    if days_left <= 0 { return span.pace() }
  }

  // With nothing else to go on, suppose that the meter has been running for ten years.
  F64(marks.map(mark => mark.dial).max() else 0) / 3650.0
}

// How many times the usual use this is. The slack keeps a busy day, or a quiet month, from standing
// out.
pub fn Span.ratio_to(self, pace: F64) -> F64 {
  expected = pace * F64(@days)
  slack = 0.15 * expected + 2.0 * pace + 2.0
  (F64(@units) + slack) / (expected + slack)
}

// It's 0 for steady use. Twice the usual use adds about 0.4, and so does half of it.
pub fn strangeness(marks: [Mark], pace: F64) -> F64 {
  var total = 0.0
  for span in spans_of(marks) {
    distance = span.ratio_to(pace).ln()
    total += distance * distance
  }

  total
}
