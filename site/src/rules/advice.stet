// Puts the questions about readings, and the loose ends, into words.
import locale
import ./bills { Bill, Bills }
import ./days { Day }
import ./household { Account }
import ./loose_ends { LooseEnd, StandIn, UnmeasuredPart }
import ./misreads { Slip }
import ./missing_reads { MissingRead, Reason }
import ./questions { Question }
import ./readings { Dial, rolls_over_at, step }
import ./statement { Line }
import ./wording { date, money, name_of, period, quantity, reading_name }

pub fn title(question: Question) -> Str {
  match question.suggestion {
    :fix(:correct(_)) => "A misread digit?"
    :fix(:rollover) => "Did the dial roll over?"
    :fix(:new_meter) => "Was the meter replaced?"
    :fix(:set_aside) => "A reading that doesn't fit"
    :same_meter => "Is it the same new meter?"
  }
}

// The label of the button that takes the suggestion.
pub fn answer(question: Question) -> Text {
  if question.is_for_the_bill() { return "Edit the bill" }
  match question.suggestion {
    :fix(:correct(guess)) => "Change it to {locale.number(guess.dial)}"
    :fix(:rollover) => "Yes, it rolled over"
    :fix(:new_meter) => "Yes, it's a new meter"
    :fix(:set_aside) => "Set it aside"
    :same_meter => "Yes, it's the same meter"
  }
}

pub fn explanation(question: Question, account: Account) -> Text {
  "{problem(question, account)} {suggestion(question, account)}"
}

fn problem(question: Question, account: Account) -> Text {
  (from, to) = (question.from, question.to)
  if from.day == to.day { return "Two readings on {date(to.day)} differ." }
  dates = "from {date(from.day)} to {date(to.day)}"
  match step(from, to) {
    :used(units) => "{quantity(units, account)} {dates} is far more than you usually use."
    :conflict => "The number goes down {dates}."
    :replaced => "Another new meter is marked, but the number doesn't fall {dates}."
  }
}

fn suggestion(question: Question, account: Account) -> Text {
  (from, to) = (question.from, question.to)
  match question.suggestion {
    :fix(:correct(guess)) => {
      source = if question.reading.is_printed() { "the bill" } else { "your note or photo" }
      "It fits if {cause(guess.slip)}. Check {source}."
    }
    :fix(:rollover) => {
      top = rolls_over_at(from.dial)
      used = quantity(top - from.dial + to.dial, account)
      "If it passed {locale.number(top - 1)} and began again, you used {used}."
    }
    :fix(:new_meter) =>
      "A new meter would explain that. One meter's numbers are never subtracted from another's."
    :fix(:set_aside) => "The rest fit best without {locale.number(question.reading.dial)}."
    :same_meter => "Those days aren't measured while {locale.number(to.dial)} has that mark."
  }
}

table cause(slip: Slip) -> Str {
  :swapped     => "two digits changed places"
  :off_by_one  => "one dial was read between two numbers"
  :look_alike  => "one digit was taken for its look-alike"
  :extra_digit => "an extra digit, such as the tenths, crept in"
  :wrong_digit => "one digit is wrong"
}

const what_is_left = "what's left of the use billed up to the actual read"
const no_gaps = "Each bill should start on the date that the last one ends."

// `bills` are all of the household's, including any that are settled.
pub fn describe(end: LooseEnd, account: Account, bills: Bills) -> Text {
  match end {
    :before_readings(from, to, parts) => "{period(from, to)} is before your first trusted reading"
      + "{stand_ins(from, to, parts)} Is there an actual read on an earlier bill?"
    :after_readings(from, to, parts) =>
      "{period(from, to)} is after your last trusted reading{stand_ins(from, to, parts)}"
    :changeover(before, after, parts) =>
      "The meter was replaced in {period(before.day, after.day)}. "
        + "Those days aren't measured{stand_ins(before.day, after.day, parts)}"
    :uncounted_turn(mark) => "{reading_name(mark.seen())} is marked as a "
      + "rollover, but is no lower than the reading before it, so no turn was counted. "
      + "If the dial went all the way round, add a reading in between."
    :no_rate(first, last) =>
      "No rate is in force on {date(first.from)}. {left_as_sent(first, last, bills)}"
    :no_bill(from, to, none) =>
      "No bill covers {period(from, to)}, so that use isn't counted. {no_gaps}"
    :no_bill(from, to, some(run)) =>
      "No bill covers {period(from, to)}. " + "{left_as_sent(run.first, run.last, bills)} {no_gaps}"
    :no_earlier_bill(first, run) =>
      "{name_of(first, bills)} opens on an estimate, so earlier bills are missing."
        + (run.map(it => " {left_as_sent(it.first, it.last, bills)}") else "")
    :partly_settled(run) => "{name_of(run.first, bills)} follows an estimate that's settled. "
      + "{left_as_sent(run.first, run.last, bills)} Check the date that your bills are settled up to."
    :other_prices(lines) => describe_prices(lines[0], lines.size - 1, account, bills)
    :missing_read(read) => describe_read(read, account)
    :not_level(day, billed, used) => "By the actual read on {date(day)}, the bills come to "
      + "{quantity(billed, account)}, but the use comes to {quantity(used, account)}. "
      + "An earlier bill or a reading may be missing, or the utility misread the meter."
    :shared_read(earlier, later, numbers, differ_in_kind) =>
      describe_disagreement(earlier, later, numbers, differ_in_kind, bills)
    :other_use(bill, difference) => "The reads for {name_of(bill, bills)} differ by "
      + "{quantity(difference, account)}, but {quantity(bill.units, account)} were billed."
    :entered_estimate(reading) => "{reading_name(reading.seen())} is a "
      + "bill's estimate, and estimates aren't readings. It counts until you set it aside."
  }
}

fn describe_disagreement(
  earlier: Bill?,
  later: Bill,
  numbers: (Dial, Dial)?,
  differ_in_kind: Bool,
  bills: Bills,
) -> Text {
  what = if numbers is none {
    "kind"
  } else if differ_in_kind {
    "number and kind"
  } else {
    "number"
  }

  name = earlier.map(bill => name_of(bill, bills)) else "The last settled bill"
  var text = "{name} and {name_of(later, bills)} disagree on the {what} of their shared read "
  text += "on {date(later.from)}."
  if numbers is some((closing, opening)) {
    text += " One closes on {locale.number(closing)}, and the next opens on {locale.number(opening)}."
  }

  if differ_in_kind {
    estimating = if later.opens_on_estimate() { name_of(later, bills) } else { name }
    text += " {estimating} calls it estimated, so it doesn't count as a reading."
  }

  text
}

fn describe_read(read: MissingRead, account: Account) -> Text {
  "You have no trusted reading for {date(read.day)}, {risk(read.reason)} be paid for twice or not at all. "
    + "Up to the last actual read, the fair total is for {quantity(read.paid, account)}, "
    + "and the bills come to {quantity(read.billed, account)}."
    + (if read.is_skipped { " The letter goes without that read, and says so." } else { "" })
}

table risk(reason: Reason) -> Str {
  :spread_across     => "so use may have been spread across the utility's read that day, and"
  :unmeasured_before => "and the days just before it aren't measured. Their use comes from what was billed, and may"
  :unmeasured_after  => "and the days just after it aren't measured. Their use comes from what was billed, and may"
}

// Finishes a sentence about days that aren't measured, by saying what the Used column does with
// them.
fn stand_ins(from: Day, to: Day, parts: [UnmeasuredPart]) -> Text {
  if parts.is_empty() { return ", and are on no bill." }
  has_credit = parts.any(part => part.stand_in == :own_figure and part.bill.units < 0)
  caveat = if has_credit { " A figure below zero counts as no use." } else { "" }
  if parts.all(part => part.stand_in == :own_figure) {
    return ", so the bills' own figures stand in.{caveat}"
  }

  var groups = Map<StandIn, List<UnmeasuredPart>>()
  for part in parts { groups.get_or_insert(part.stand_in, []).push(part) }
  if groups.size == 1 and joined(parts) == [(from, to)] {
    return ", so that period shares {what_is_left}."
  }

  has_several_reads = groups.count((stand_in, _) => stand_in != :own_figure) > 1
  var text = "."
  for stand_in, group in groups {
    periods = joined(group).map(((start, end)) => period(start, end))
    days = locale.list(periods)
    text += match stand_in {
      :own_figure if group.size == 1 => " The bill's own figure stands in for {days}."
      :own_figure => " The bills' own figures stand in for {days}."
      :share(actual_read) => {
        verb = if periods.size == 1 { "shares" } else { "share" }
        which = if has_several_reads { " on {date(actual_read)}" } else { "" }
        " {days} {verb} {what_is_left}{which}."
      }
    }
  }

  text + caveat
}

// Parts that follow one another make one period.
fn joined(parts: [UnmeasuredPart]) -> List<(Day, Day)> {
  var periods = List<(Day, Day)>()
  for part in parts {
    if periods.last()?.1 == part.from {
      periods[periods.size - 1].1 = part.to
    } else {
      periods.push((part.from, part.to))
    }
  }

  periods
}

fn left_as_sent(first: Bill, last: Bill, bills: Bills) -> Text {
  subject = if first == last {
    "{name_of(first, bills)} is"
  } else {
    "{name_of(first, bills)} to {name_of(last, bills)} are"
  }

  if last.is_estimated { return "{subject} left as sent." }
  "{subject} left as sent, since an actual bill and any estimates before it are only corrected together."
}

fn describe_prices(line: Line, others: Int, account: Account, bills: Bills) -> Text {
  bill = line.bill
  by_rates = bill.charged - (line.unexplained() else panic("a mispriced bill has a rate"))
  var text = "At your rates, the {quantity(bill.units, account)} billed for {name_of(bill, bills)} "
  text += "would cost {money(by_rates, account)}, not {money(bill.charged, account)}. "
  if others > 0 {
    text += "The same goes for {others.with_noun("more bill", "more bills")}. "
  }

  text + "Check for a missing fee or change of rate, or the correction will count it as a mistake."
}
