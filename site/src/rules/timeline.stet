// Spreads the use between trusted readings over the days between them.
import ./readings {
  Mark, Reading, is_mark_of, is_replaced_between, replacements_part_meters, rolls_over_at, step,
  trusted_marks,
}

// An amount of use. It has room for a bill of eight digits on every day that there is.
pub type Use = Int where 0 <= it <= 5_000_000_000_000

// How much of `total` falls in the first `elapsed` of `days` days.
fn share_by(total: Use, days: Int, elapsed: Int) -> Use {
  require 0 <= elapsed <= days and 0 < days < 100_000

  total * elapsed / days
}

// One day's whole units of `total`. Rounding the running total, and not each day, loses nothing.
pub fn share_on(total: Use, days: Int, index: Int) -> Use {
  require 0 <= index < days < 100_000
  claim total / days <= result <= total / days + 1

  share_by(total, days, index + 1) - share_by(total, days, index)
}

// Trusted readings that don't contradict each other.
pub type Timeline { pub readonly marks: List<Mark> }
  claim every i in 1..@marks.size { step(@marks[i - 1], @marks[i]) != :conflict }

// The position of the first mark that contradicts the one before it.
pub fn first_conflict(marks: [Mark]) -> Size? {
  claim (result is none) == every i in 1..marks.size { step(marks[i - 1], marks[i]) != :conflict }
  claim if result is some(at) { 1 <= at < marks.size }

  for i in 1..marks.size {
    if step(marks[i - 1], marks[i]) == :conflict { return i }
  }

  none
}

pub fn Timeline.empty() -> Timeline { Timeline { marks: [] } }

pub fn Timeline.of(marks: [Mark]) -> Timeline? {
  claim (result is none) == (first_conflict(marks) is not none)
  claim if result is some(timeline) { timeline.marks == marks }

  if first_conflict(marks) is not none { return none }
  Timeline { marks }
}

// The measured use on a day. It's none unless one meter has a trusted reading on each side.
pub fn Timeline.use_on(self, day: Int) -> Use? {
  next = try @marks.find_where(mark => mark.day > day)
  if next == 0 { return none }
  (from, to) = (@marks[next - 1], @marks[next])
  :used(total) = step(from, to) else return none
  share_on(total, to.day - from.day, day - from.day)
}

pub spec fn Timeline.use_between(self, from: Int, to: Int) -> Int {
  range_list(from, to).sum(day => @use_on(day) else 0)
}

// What the dial lost by going back to zero, between two of the marks. That's one turn for each
// mark that's a rollover and shows less than the one before.
pub spec fn Timeline.rolled_over(self, first: Int, last: Int) -> Int {
  require 0 <= first <= last < @marks.size
  decreases last - first

  if first == last { return 0 }
  (from, to) = (@marks[last - 1], @marks[last])
  has_turned = to.is_rollover and to.dial < from.dial
  @rolled_over(first, last - 1) + (if has_turned { rolls_over_at(from.dial) } else { 0 })
}

// Between any two trusted readings of one meter, every day is measured, and the days add up to
// exactly the difference between the readings.
pub proof fn use_adds_up(timeline: Timeline, first: Int, last: Int) {
  require 0 <= first <= last < timeline.marks.size
  require timeline.marks[first].meter == timeline.marks[last].meter

  spec from = timeline.marks[first]
  spec to = timeline.marks[last]
  claim every day in from.day..to.day { timeline.use_on(day) is not none }
  claim timeline.use_between(from.day, to.day)
    == to.dial - from.dial + timeline.rolled_over(first, last)

  if first < last {
    marks_are_in_order(timeline, first, last - 1)
    use_adds_up(timeline, first, last - 1)
    step_adds_up(timeline, last)
    use_joins(timeline, from.day, timeline.marks[last - 1].day, to.day)
  }
}

proof fn step_adds_up(timeline: Timeline, next: Int) {
  require 1 <= next < timeline.marks.size

  spec from = timeline.marks[next - 1]
  spec to = timeline.marks[next]
  claim if step(from, to) is :used(total) {
    timeline.use_between(from.day, to.day) == total
      and every day in from.day..to.day { timeline.use_on(day) is not none }
  }

  if step(from, to) is :used(total) and from.day < to.day {
    prove every i in 0..next { timeline.marks[i].day <= from.day } by {
      marks_are_in_order(timeline, i, next - 1)
    }

    prove every day in from.day..to.day {
      timeline.use_on(day) == share_on(total, to.day - from.day, day - from.day)
    }

    prove every day in from.day..=to.day {
      timeline.use_between(from.day, day) == share_by(total, to.day - from.day, day - from.day)
    }
  }
}

proof fn use_joins(timeline: Timeline, from: Int, middle: Int, to: Int) {
  require from <= middle <= to
  claim timeline.use_between(from, to)
    == timeline.use_between(from, middle) + timeline.use_between(middle, to)
}

proof fn marks_are_in_order(timeline: Timeline, first: Int, last: Int) {
  require 0 <= first <= last < timeline.marks.size
  claim timeline.marks[first].day <= timeline.marks[last].day
  claim timeline.marks[first].meter <= timeline.marks[last].meter

  if first < last { marks_are_in_order(timeline, first, last - 1) }
}

// No use is worked out from the readings of two different meters.
pub proof fn nothing_is_measured_across_meters(timeline: Timeline, next: Int, day: Int) {
  require 1 <= next < timeline.marks.size
  require timeline.marks[next - 1].meter != timeline.marks[next].meter
  require timeline.marks[next - 1].day <= day < timeline.marks[next].day
  claim timeline.use_on(day) is none

  prove every i in 0..next { timeline.marks[i].day <= day }
}

// From the readings as they were entered: between two trusted ones with no replacement between
// them, every day is measured. The days come to exactly their difference, unless the owner has
// marked a trusted reading there as a rollover.
pub proof fn entered_readings_add_up(
  readings: [Reading],
  timeline: Timeline,
  earlier: Reading,
  later: Reading,
) {
  require timeline.marks == trusted_marks(readings)
  require readings.has(earlier) and readings.has(later) and earlier.day < later.day
  require earlier.is_trusted and later.is_trusted
  require not is_replaced_between(earlier, later, readings.filter(it => it.event == :new_meter))
  claim every day in earlier.day..later.day { timeline.use_on(day) is not none }
  claim timeline.use_between(earlier.day, later.day) == later.dial - earlier.dial
    or any it in readings {
      it.is_trusted and it.event == :rollover and earlier.day < it.day <= later.day
    }

  spec firsts = readings.filter(it => it.event == :new_meter)
  spec marks = timeline.marks
  first = marks.find_where(mark => is_mark_of(mark, earlier, firsts)) else return
  last = marks.find_where(mark => is_mark_of(mark, later, firsts)) else return
  if last <= first { marks_are_in_order(timeline, last, first) }
  use_adds_up(timeline, first, last)
  turns_are_marked(timeline, first, last)
}

proof fn turns_are_marked(timeline: Timeline, first: Int, last: Int) {
  require 0 <= first <= last < timeline.marks.size
  require timeline.marks[first].meter == timeline.marks[last].meter
  claim timeline.rolled_over(first, last) == 0 or any mark in timeline.marks {
    mark.is_rollover and timeline.marks[first].day < mark.day <= timeline.marks[last].day
  }

  if first < last {
    marks_are_in_order(timeline, first, last - 1)
    turns_are_marked(timeline, first, last - 1)
  }
}

// The other way round: a day is only measured if it's between two trusted readings with no
// replacement between them.
pub proof fn only_trusted_readings_measure(readings: [Reading], timeline: Timeline, day: Int) {
  require timeline.marks == trusted_marks(readings) and timeline.use_on(day) is not none

  spec firsts = readings.filter(it => it.event == :new_meter)
  claim any earlier in readings {
    any later in readings {
      earlier.is_trusted
        and later.is_trusted
        and earlier.day <= day < later.day
        and not is_replaced_between(earlier, later, firsts)
    }
  }

  spec marks = timeline.marks
  next = marks.find_where(mark => mark.day > day) else return
  earlier = readings.first_where(it => it.is_trusted and is_mark_of(marks[next - 1], it, firsts))
    else return
  later =
    readings.first_where(it => it.is_trusted and is_mark_of(marks[next], it, firsts)) else return
  replacements_part_meters(earlier, later, firsts)
}

// Each day between a trusted reading and the next gets the same use, to within a unit.
pub proof fn use_is_spread_evenly(timeline: Timeline, next: Int, day: Int) {
  require 1 <= next < timeline.marks.size
  require timeline.marks[next - 1].day <= day < timeline.marks[next].day

  spec from = timeline.marks[next - 1]
  spec to = timeline.marks[next]
  claim if step(from, to) is :used(total) {
    average = total / (to.day - from.day)
    timeline.use_on(day) is some(units) and average <= units <= average + 1
  }

  prove every i in 0..next { timeline.marks[i].day <= day }
}
