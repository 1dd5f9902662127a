// What's missing from the records, or doesn't add up, and so could change the fair total.
import ./bills { Bill, Read }
import ./days { Day }
import ./ledger { Before }
import ./missing_reads { MissingRead, asked_for }
import ./money { Money }
import ./printed_reads { read_on }
import ./readings { Dial, Mark, Reading, replacements_in }
import ./runs { Run }
import ./statement { Line }

// What the Used column has for a day that isn't measured: its bill's own figure, or a share of
// what's left of the use billed up to an actual read.
pub type StandIn = own_figure | share(actual_read: Day)

// One bill's part of some days that aren't measured.
pub data UnmeasuredPart { bill: Bill, from: Day, to: Day, stand_in: StandIn }

pub type LooseEnd =
  | before_readings(from: Day, to: Day, parts: List<UnmeasuredPart>)
  | after_readings(from: Day, to: Day, parts: List<UnmeasuredPart>)
  | changeover(last_seen: Mark, first_seen: Mark, parts: List<UnmeasuredPart>)
  // It's marked as a rollover, but its number didn't fall.
  | uncounted_turn(Mark)
  // These two bills and those between them are left as sent.
  | no_rate(first: Bill, last: Bill)
  // The run that these days are in is left as sent. After the last actual bill, there's none.
  | no_bill(from: Day, to: Day, run: Run?)
  // The first bill opens on an estimate, so its run is left as sent, if it's in one.
  | no_earlier_bill(first: Bill, run: Run?)
  // The run that the remaining bills start in has a settled estimate, so the rest is left as sent.
  | partly_settled(Run)
  // The rates don't give these bills' charges, even for the use that's on them.
  | other_prices(List<Line>)
  // The read that the page is asking for, or once there's none, each that the owner went without.
  | missing_read(MissingRead)
  // An actual read should bring the billed use level with the meter, and didn't.
  | not_level(day: Day, billed: Int, used: Int)
  // They disagree on the read that they share. `earlier` is none if it's settled, and `numbers` is
  // none if it's only on its kind.
  | shared_read(earlier: Bill?, later: Bill, numbers: (Dial, Dial)?, differ_in_kind: Bool)
  // The use on this bill isn't the difference between its reads.
  | other_use(bill: Bill, difference: Int)
  // The owner entered it, and trusts it, but a bill gives its date and number as an estimate.
  | entered_estimate(Reading)

// All of them, in the order that the page lists them. `lines` are those of the remaining bills.
pub fn find_loose_ends(
  lines: [Line],
  settled: [Bill],
  readings: [Reading],
  marks: [Mark],
  missing_reads: [MissingRead],
) -> List<LooseEnd> {
  about_the_total = if lines.any(line => line.is_repriced()) {
    doubts_about_result(lines, marks, missing_reads)
  } else {
    reasons_for_no_result(lines, marks)
  }

  entered_estimates(lines, readings)
    + mismatches(lines, readings)
    + uncounted_turns(marks, settled)
    + about_the_total
}

fn doubts_about_result(
  lines: [Line],
  marks: [Mark],
  missing_reads: [MissingRead],
) -> List<LooseEnd> {
  var ends = unmeasured(lines, marks) + unpriced(lines) + unbilled(lines)
  mispriced = lines.filter(line => line.is_repriced() and is_mispriced(line))
  if not mispriced.is_empty() { ends.push(:other_prices(mispriced)) }
  asked = asked_for(missing_reads)
  for read in missing_reads {
    if asked is none or asked == read { ends.push(:missing_read(read)) }
  }

  if imbalance(lines) is some(end) { ends.push(end) }
  ends
}

// Where the bills' reads don't agree with each other, or with the use billed.
fn mismatches(lines: [Line], readings: [Reading]) -> List<LooseEnd> {
  replacements = replacements_in(readings).map(it => it.day)
  var ends = List<LooseEnd>()
  for line in lines {
    if disagreement(line.before, line.bill, replacements) is some(end) { ends.push(end) }
    if other_use(line.bill, replacements) is some(end) { ends.push(end) }
  }

  ends
}

// A printed read is never one of these, since it doesn't count if any bill calls it estimated.
fn entered_estimates(lines: [Line], readings: [Reading]) -> List<LooseEnd> {
  readings.filter_map(reading => {
    estimate = Read { dial: reading.dial, is_estimated: true }
    is_estimate = lines.any(line => read_on(reading.day, line.bill) == estimate)
    if reading.is_trusted and is_estimate { :entered_estimate(reading) } else { none }
  })
}

fn disagreement(before: Before, later: Bill, replacements: [Day]) -> LooseEnd? {
  earlier = try before.ending()
  if earlier.day != later.from { return none }
  named = if before is :remaining(bill) { some(bill) } else { none }
  opening = try later.opening
  differ_in_kind = opening.is_estimated != earlier.read.is_estimated
  if not replacements.has(earlier.day)
      and earlier.read.dial is some(closing)
      and opening.dial is some(dial)
      and closing != dial {
    return :shared_read(named, later, (closing, dial), differ_in_kind)
  }

  if differ_in_kind { :shared_read(named, later, none, true) } else { none }
}

fn other_use(bill: Bill, replacements: [Day]) -> LooseEnd? {
  if replacements.any(day => bill.from <= day <= bill.to) { return none }
  difference = (try bill.closing_dial) - (try bill.opening?.dial)
  if difference < 0 or difference == bill.units { none } else { :other_use(bill, difference) }
}

// The first steps already ask for whatever hasn't been entered at all, but not for what a run
// lacks.
fn reasons_for_no_result(lines: [Line], marks: [Mark]) -> List<LooseEnd> {
  missing = unpriced(lines) + unbilled(lines)
  if marks.size >= 2 { return unmeasured(lines, marks) + missing }
  if lines.any(line => line.is_in_incomplete_run()) { missing } else { [] }
}

// Each is compared with an earlier day's reading, so a duplicate on its own day can't hide it.
fn uncounted_turns(marks: [Mark], settled: [Bill]) -> List<LooseEnd> {
  marks.filter_map(mark => {
    // A turn would only add to the use before its reading, so it's no matter if that's all settled.
    if not mark.is_rollover or settled.any(bill => mark.day <= bill.to) { return none }
    before = try marks.last_where(it => it.day < mark.day)
    if before.meter != mark.meter or mark.dial < before.dial { return none }
    :uncounted_turn(mark)
  })
}

fn unmeasured(lines: [Line], marks: [Mark]) -> List<LooseEnd> {
  if lines.is_empty() or marks.is_empty() { return [] }
  (earliest, latest) = (marks[0], marks[marks.size - 1])
  (from, to) = (lines[0].bill.from, lines[lines.size - 1].bill.to)

  var ends = List<LooseEnd>()
  if from < earliest.day {
    end = min(earliest.day, to)
    ends.push(:before_readings(from, end, parts_of(lines, from, end)))
  }

  for i in 1..marks.size {
    (before, after) = (marks[i - 1], marks[i])
    if before.meter != after.meter and max(before.day, from) < min(after.day, to) {
      ends.push(:changeover(before, after, parts_of(lines, before.day, after.day)))
    }
  }

  if latest.day < to {
    start = max(latest.day, from)
    ends.push(:after_readings(start, to, parts_of(lines, start, to)))
  }

  ends
}

fn parts_of(lines: [Line], from: Day, to: Day) -> List<UnmeasuredPart> {
  lines.filter_map(line => {
    (start, end) = (max(line.bill.from, from), min(line.bill.to, to))
    if start >= end { return none }
    UnmeasuredPart { bill: line.bill, from: start, to: end, stand_in: stand_in_for(line) }
  })
}

// It's the same whether or not the bill is left as sent.
fn stand_in_for(line: Line) -> StandIn {
  if not line.period.is_from_actual_read { return :own_figure }
  run = line.run else panic("only a run's bills share an actual read")
  :share(run.last.to)
}

// A rate lasts until the next one, so the days that have none are always the earliest.
fn unpriced(lines: [Line]) -> List<LooseEnd> {
  last = lines.last_where(it => it.charges is none or it.run?.lacks_rate == true) else return []
  [:no_rate(lines[0].bill, last.bill)]
}

// What's missing just before each bill, or is left out there as settled.
fn unbilled(lines: [Line]) -> List<LooseEnd> {
  var ends = List<LooseEnd>()
  for line in lines {
    (before, bill) = (line.before, line.bill)
    if before is :missing_bills { ends.push(:no_earlier_bill(bill, line.run)) }
    if before.is_settled_estimate() and line.run is some(run) { ends.push(:partly_settled(run)) }
    if before.gap_until(bill) is some((from, to)) { ends.push(:no_bill(from, to, line.run)) }
  }

  ends
}

// Utilities round in their own ways, so 10 cents or 1% is let pass.
fn is_mispriced(line: Line) -> Bool {
  difference = (line.unexplained() else Money(0)).abs()
  difference > 0.10 and difference * 100 > line.bill.charged.abs()
}

// Use between readings isn't really even, so 5% is let pass. UnmeasuredPart of a run can't be
// expected to be level.
fn imbalance(lines: [Line]) -> LooseEnd? {
  last_read = try lines.find_last_where(line => not line.bill.is_estimated)
  compared = lines[..last_read + 1].filter(line => line.run?.is_partly_settled != true)
  (billed, used) = (compared.sum(line => line.bill.units), compared.sum(line => line.units))
  if (billed - used).abs() <= used / 20 + 2 { return none }
  :not_level(lines[last_read].bill.to, billed, used)
}
