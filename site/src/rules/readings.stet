// What was read off the meter, and what two readings say about the use between them.
import json { Json }
import ./days { Day }

// The number that a meter shows, which has at most eight digits.
pub type Dial = Int where 0 <= it <= 99_999_999, "Enter a whole number of up to eight digits."

// There's no case for an estimate, so one can never be trusted as a reading.
pub type Reader = household | utility

// What happened to the meter just before a reading.
pub type Event = nothing | rollover | new_meter

pub data Reading {
  key id: Int,
  day: Day,
  dial: Dial,
  reader: Reader = :household,
  event: Event = :nothing,
  is_trusted: Bool = true,
  // The owner has said that it's right, so the page no longer doubts it.
  is_confirmed: Bool = false,
  // What was first written down, if a misread has been corrected since.
  first_written: Dial? = none,
  note: Text = "",
}

pub Reading is Json

// A read that's printed on a bill is known by its day. Its id is below that of any entered reading.
pub fn printed_id(day: Day) -> Int { day - 100_000 }

pub fn Reading.is_printed(self) -> Bool { @id < 0 }

// A trusted reading, with the meter that it's from. Later meters have higher numbers.
pub data Mark { id: Int, day: Day, meter: Size, dial: Dial, is_rollover: Bool }

// A day can have several readings. The rules for those run from here to `Mark.place`: which of them
// agree, which meter each is from, and which comes first.

// A date and a number. Readings that have the same *agree*, and say no more than one of them does.
pub data Seen { day: Day, dial: Dial }

pub fn Reading.seen(self) -> Seen { Seen { day: @day, dial: @dial } }
pub fn Mark.seen(self) -> Seen { Seen { day: @day, dial: @dial } }

// The readings that are marked as a new meter's first, whether or not they're trusted.
pub fn replacements_in(readings: [Reading]) -> List<Reading> {
  readings.filter(it => it.event == :new_meter)
}

// On the day of a replacement, the new meter's readings are the one that's marked as such, and any
// that agree with it.
pub fn starts_new_meter(reading: Reading, replacements: [Reading]) -> Bool {
  spec has_marked_number = any first in replacements {
    (first.day, first.dial) == (reading.day, reading.dial)
  }

  claim if reading.event == :new_meter { result } else if result { has_marked_number }
  claim if has_marked_number and reading.reader == :household { result }

  reading.event == :new_meter
    or (replacements.any(first => first.seen() == reading.seen())
      and not replacements.any(first => is_changeover(reading, first)))
}

// A changeover's last reading of the old meter and first of the new one are from two meters, even
// if they agree. They're known by their consecutive ids, which `Logbook.add_changeover` claims to
// give them. Once the first is set aside, the number has to go with just one meter, or there'd be
// no telling which a third reading of it was from.
pub fn is_changeover(last: Reading, first: Reading) -> Bool {
  last.seen() == first.seen()
    and last.id.checked_add(1) == first.id
    and (last.reader, first.reader) == (:utility, :utility)
    and first.is_trusted
}

// A replacement counts even if its reading isn't trusted.
pub fn meter_of(reading: Reading, replacements: [Reading]) -> Size {
  replacements.count(first => {
    first.day < reading.day
      or (first.day == reading.day and starts_new_meter(reading, replacements))
  })
}

// The key that sorts readings into the order that they were taken. Within a day, the old meter goes
// first, and then the higher number, as it would if the meter had been replaced. Of two that agree,
// a rollover goes first, and so does for both.
pub fn Mark.place(self) -> (Day, Size, Int, Bool) { (@day, @meter, -@dial, not @is_rollover) }

// Whether a replacement comes between two readings from different days.
pub spec fn is_replaced_between(earlier: Reading, later: Reading, replacements: [Reading]) -> Bool {
  any first in replacements {
    earlier.day < first.day < later.day
      or (first.day == earlier.day and not starts_new_meter(earlier, replacements))
      or (first.day == later.day and starts_new_meter(later, replacements))
  }
}

// Readings from either side of a replacement are never taken for the same meter's, and readings
// with no replacement between them always are.
pub proof fn replacements_part_meters(earlier: Reading, later: Reading, replacements: [Reading]) {
  require earlier.day <= later.day

  spec meters_apart = meter_of(later, replacements) - meter_of(earlier, replacements)
  claim if any first in replacements { earlier.day < first.day < later.day } { meters_apart > 0 }
  claim if earlier.day < later.day and later.event == :new_meter and replacements.has(later) {
    meters_apart > 0
  }

  claim if every first in replacements { first.day < earlier.day or later.day < first.day } {
    meters_apart == 0
  }

  // That goes for a replacement on either reading's own day too.
  claim if earlier.day < later.day {
    (meters_apart != 0) == is_replaced_between(earlier, later, replacements)
  }
}

// An unmarked reading of the owner's own is from a meter that a trusted one with its date and
// number is already from, so it can't give another meter that number.
pub proof fn agreeing_readings_share_a_meter(own: Reading, trusted: Reading, readings: [Reading]) {
  require own.reader == :household and own.event == :nothing
  require readings.has(trusted) and trusted.is_trusted
  require (own.day, own.dial) == (trusted.day, trusted.dial)

  spec firsts = readings.filter(it => it.event == :new_meter)
  claim any it in readings {
    it.is_trusted
      and (it.day, it.dial) == (own.day, own.dial)
      and meter_of(it, firsts) == meter_of(own, firsts)
  }

  // That's the trusted one itself, unless it's the old meter's last in a changeover.
  partner = firsts.first_where(first => is_changeover(trusted, first)) else trusted
  prove meter_of(partner, firsts) == meter_of(own, firsts)
}

// Whether a mark says just what a reading does. It's a rollover only if the owner said so.
pub spec fn is_mark_of(mark: Mark, reading: Reading, replacements: [Reading]) -> Bool {
  (mark.id, mark.day, mark.dial) == (reading.id, reading.day, reading.dial)
    and mark.meter == meter_of(reading, replacements)
    and mark.is_rollover == (reading.event == :rollover)
}

// The mark that a reading has, or would have if it were trusted.
pub fn mark_of(reading: Reading, replacements: [Reading]) -> Mark {
  claim is_mark_of(result, reading, replacements)

  Mark {
    id: reading.id,
    day: reading.day,
    meter: meter_of(reading, replacements),
    dial: reading.dial,
    is_rollover: reading.event == :rollover,
  }
}

// Every trusted reading and no other, in the order that they were taken.
pub fn trusted_marks(readings: [Reading]) -> List<Mark> {
  spec firsts = readings.filter(it => it.event == :new_meter)
  claim is_permutation(result, readings.filter(it => it.is_trusted).map(it => mark_of(it, firsts)))
  claim every i in 1..result.size { result[i - 1].day <= result[i].day }
  claim every mark in result {
    any it in readings { it.is_trusted and is_mark_of(mark, it, firsts) }
  }

  claim every it in readings {
    if it.is_trusted {
      any mark in result { is_mark_of(mark, it, firsts) }
    }
  }

  replacements = replacements_in(readings)
  var marks = readings.filter(it => it.is_trusted).map(it => mark_of(it, replacements))
  marks.sort_by(mark => mark.place())
  marks
}

// Where a dial goes back to zero. One that's about to do so is using all of its digits.
pub table rolls_over_at(dial: Dial) -> Int {
  0..=9                 => 10
  10..=99               => 100
  100..=999             => 1000
  1000..=9999           => 10_000
  10_000..=99_999       => 100_000
  100_000..=999_999     => 1_000_000
  1_000_000..=9_999_999 => 10_000_000
  else                  => 100_000_000
}

// That's the next power of ten.
claim every dial: Dial { dial < rolls_over_at(dial) <= max(10 * dial, 10) }

claim every dial: Dial {
  any digits in 1..=8 { rolls_over_at(dial) == 10.pow(digits) }
}

pub type Step =
  | used(Dial)
  | replaced  // They're from different meters, so their difference means nothing.
  | conflict  // They can't both be right.

// What happened between one trusted reading and the next.
pub fn step(from: Mark, to: Mark) -> Step {
  spec is_same_meter = from.meter == to.meter
  claim if is_same_meter and from.day < to.day and from.dial <= to.dial {
    result == :used(to.dial - from.dial)
  }

  claim if is_same_meter and from.day < to.day and to.dial < from.dial and to.is_rollover {
    result is :used(units) and from.dial + units == rolls_over_at(from.dial) + to.dial
  }

  // Two readings of one meter on one day have to agree.
  claim if is_same_meter and from.day == to.day {
    result == if from.dial == to.dial { Step.used(0) } else { Step.conflict }
  }

  claim if result is :used(units) { is_same_meter and units >= 0 }
  claim if result is :used(_) and to.dial < from.dial { to.is_rollover }
  claim (result == :replaced) == (from.meter < to.meter and from.day <= to.day)

  if to.day < from.day or to.meter < from.meter { return :conflict }
  if to.meter > from.meter { return :replaced }
  if to.day == from.day and to.dial != from.dial { return :conflict }
  if to.dial >= from.dial { return :used(to.dial - from.dial) }
  if to.is_rollover { :used(rolls_over_at(from.dial) - from.dial + to.dial) } else { :conflict }
}

// What the sums take to have happened before each mark. That needn't be what its reading says: a
// rollover only counts where the number falls, and a replacement counts though it's set aside.
pub fn counted_events(marks: [Mark]) -> List<Event> {
  claim result.size == marks.size
  claim every i in 1..marks.size {
    (from, to) = (marks[i - 1], marks[i])
    (result[i] == :new_meter) == (step(from, to) == :replaced)
      and (result[i] == :rollover)
        == (step(from, to) is :used(units) and units != to.dial - from.dial)
  }

  List.filled_by(marks.size, i => {
    if i == 0 { return :nothing }
    match step(marks[i - 1], marks[i]) {
      :replaced => :new_meter
      :used(_) if marks[i].dial < marks[i - 1].dial => :rollover
      else => :nothing
    }
  })
}
