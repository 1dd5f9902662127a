// Readings, trusted or not. The saved logbook has those that were entered, and the one that the
// page works from has the bills' reads too.
import json { Json }
import ./days { Day }
import ./entries { mistake }
import ./readings {
  Dial, Event, Mark, Reading, Seen, is_changeover, mark_of, replacements_in, starts_new_meter,
}

// Any printed reads come first, and the rest are in the order that they were entered. No two share
// an id.
pub type Logbook { pub readonly all: List<Reading> = [] }
  claim every i in 1..@all.size { @all[i - 1].id < @all[i].id }

pub Logbook is Json

pub fn Logbook.new() -> Logbook { Logbook {} }

// The entered readings, with these printed reads in place of any others.
pub fn Logbook.with_printed(self, printed: [Reading]) -> Logbook {
  proved require every it in printed { it.is_printed() }
  proved require every i in 1..printed.size { printed[i - 1].id < printed[i].id }

  Logbook { all: printed + @all.filter(it => not it.is_printed()) }
}

// The reading is given a new id.
pub fn Logbook.add(edit self, reading: Reading) {
  claim @all.size == (old @all).size + 1 and @all[..@all.size - 1] == old @all
  claim @all[@all.size - 1] == Reading { ..reading, id: @all[@all.size - 1].id }

  @all.push(Reading { ..reading, id: max(@all.last()?.id else 0, 0) + 1 })
}

pub fn Logbook.get(self, id: Int) -> Reading? { @all.first_where(reading => reading.id == id) }

// Replaces the reading that has the same id, if it's still there.
pub fn Logbook.update(edit self, reading: Reading) {
  claim @all == (old @all).map(it => if it.id == reading.id { reading } else { it })

  if @all.find_where(other => other.id == reading.id) is some(at) { @all[at] = reading }
}

pub fn Logbook.remove(edit self, id: Int) {
  claim every it: Reading { @all.has(it) == ((old @all).has(it) and it.id != id) }

  if @all.find_where(reading => reading.id == id) is some(at) { _ = @all.remove(at) }
}

pub fn Logbook.confirm(edit self, id: Int) {
  claim @all
    == (old @all).map(it => if it.id == id { Reading { ..it, is_confirmed: true } } else { it })

  if @get(id) is some(reading) { @update(Reading { ..reading, is_confirmed: true }) }
}

// Saves a form's changes to a reading. A new number or date is checked afresh, and the trust stays
// as it is. If the reading was deleted while the form was open, it comes back.
pub fn Logbook.amend(edit self, entered: Reading) {
  claim @all.size >= (old @all).size
  claim every i, was in old @all {
    @all[i].is_trusted == was.is_trusted and (was.id == entered.id or @all[i] == was)
  }

  claim any it in @all {
    (it.day, it.dial, it.event) == (entered.day, entered.dial, entered.event)
  }

  saved = @get(entered.id) else return @add(entered)
  is_same_dial = entered.dial == saved.dial
  @update(Reading {
    ..entered,
    is_trusted: saved.is_trusted,
    is_confirmed: saved.is_confirmed and is_same_dial and entered.day == saved.day,
    first_written: if is_same_dial { saved.first_written } else { none },
  })
}

pub fn Logbook.set_trust(edit self, id: Int, is_trusted: Bool) {
  claim @all == (old @all).map(it => if it.id == id { Reading { ..it, is_trusted } } else { it })

  if @get(id) is some(reading) { @update(Reading { ..reading, is_trusted }) }
}

// Readings that agree share a new meter's mark, so it's only cleared once it's off them all.
pub fn Logbook.clear_new_meter(edit self, seen: Seen) {
  claim @all == (old @all).map(it => {
    has_that_mark = (it.day, it.dial) == (seen.day, seen.dial) and it.event == :new_meter
    if has_that_mark { Reading { ..it, event: :nothing } } else { it }
  })

  for edit reading in @all {
    if reading.event == :new_meter and reading.seen() == seen { reading.event = :nothing }
  }
}

// Every reading, in the order that they were taken.
pub fn Logbook.by_date(self) -> List<Reading> {
  claim is_permutation(result, @all)
  claim every i in 1..result.size { result[i - 1].day <= result[i].day }

  replacements = replacements_in(@all)
  @all.sorted_by(it => mark_of(it, replacements).place())
}

// A day has at most one, however many of its readings are marked.
pub fn Logbook.count_new_meters(self) -> Int {
  Set.of(replacements_in(@all).map(it => it.day)).size
}

// Trusted or not, and with both days included.
pub fn Logbook.between(self, first: Day, last: Day) -> List<Reading> {
  @all.filter(reading => first <= reading.day <= last)
}

pub data Changeover { day: Day, old_last: Dial, new_first: Dial }

fn Logbook.starts_a_meter(self, mark: Mark) -> Bool {
  @get(mark.id) is some(reading) and starts_new_meter(reading, replacements_in(@all))
}

// Pins down a replacement that was only known to be between two readings. It fails if its day has
// another, since there'd be no telling which meter each of that day's readings is from.
pub fn Logbook.add_changeover(
  edit self,
  last_seen: Mark,
  first_seen: Mark,
  changeover: Changeover,
) {
  claim if fails { identical(self, old self) } else { @all.size > (old @all).size }
  claim if fails {
    any it in old @all { it.day == changeover.day and it.event == :new_meter }
  }

  claim every i, was in old @all { @all[i] == Reading { ..was, event: @all[i].event } }

  // No other reading loses a rollover, or gains a mark.
  claim every i, was in old @all {
    @all[i].event == was.event or was.event == :new_meter or was.id == first_seen.id
  }

  // No replacement is forgotten unless it's between the two readings.
  claim every i, was in old @all {
    is_outside = was.day < last_seen.day
      or was.day > first_seen.day
      or (was.day == last_seen.day and (old self).starts_a_meter(last_seen))
      or (was.day == first_seen.day and not (old self).starts_a_meter(first_seen))
    if was.event == :new_meter and is_outside { @all[i].event == :new_meter }
  }

  // If its two numbers are the same, the pair that it adds is still taken for two meters'.
  claim if succeeds and changeover.old_last == changeover.new_first {
    @all.size >= 2 and is_changeover(@all[@all.size - 2], @all[@all.size - 1])
  }

  day = changeover.day

  // A replacement comes after its day's other readings, and before the new meter's.
  from = if @starts_a_meter(last_seen) { last_seen.day + 1 } else { last_seen.day }
  to = if @starts_a_meter(first_seen) { first_seen.day + 1 } else { first_seen.day }
  if not (from <= day < to) and @all.any(it => it.day == day and it.event == :new_meter) {
    fail mistake("Another replacement is recorded on that day. Use the nearest day that has none.")
  }

  for edit reading in @all {
    if from <= reading.day < to and reading.event == :new_meter and reading.day != day {
      reading.event = :nothing
    }
  }

  // If that's a bill's read, the entry will stand for it, and so has to take over its rollover.
  dial = changeover.old_last
  has_turned =
    @all.any(it => it.is_printed() and it.seen() == Seen { day, dial } and it.event == :rollover)
  event = if has_turned { Event.rollover } else { :nothing }
  last = Reading { id: 0, day, dial, reader: :utility, event }
  @add(last)

  // If the two numbers are the same, it takes the pair of entries to tell the meters apart.
  // `is_changeover` knows them by their consecutive ids, so nothing may be added between them.
  if day < first_seen.day or dial == changeover.new_first {
    @add(Reading { ..last, dial: changeover.new_first, event: :new_meter })
  } else if @get(first_seen.id) is some(first) {
    @update(Reading { ..first, event: :new_meter })
  }
}

// Skips any that are here already, even if a misread in them has been corrected since.
pub fn Logbook.add_new(edit self, readings: [Reading]) {
  claim @all.size >= (old @all).size and @all[..(old @all).size] == old @all

  for reading in readings {
    is_here = @all.any(
      it => it.day == reading.day and (it.dial == reading.dial or it.first_written == reading.dial)
    )
    if not is_here { @add(reading) }
  }
}
