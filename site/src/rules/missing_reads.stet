// A run never makes up for the bills beside it, so without a trusted reading where it starts or
// ends, use can be paid for twice or not at all. This finds the days whose reads could mend that.
import ./days { Day }
import ./readings { Reading }
import ./statement { Line, Statement }
import ./timeline { Timeline }

// Either use was spread across the day, or a corrected run has unmeasured days next to it.
pub type Reason = spread_across | unmeasured_before | unmeasured_after

// `paid` is the fair total's use up to the last actual read, and `billed` is the bills'.
pub data MissingRead { day: Day, reason: Reason, paid: Int, billed: Int, is_skipped: Bool }

// Earliest first. In a preview the timeline may leave out a reading that the owner still trusts, so
// this goes by her readings too.
pub fn find_missing_reads(
  lines: [Line],
  timeline: Timeline,
  readings: [Reading],
  skipped: [Day],
) -> List<MissingRead> {
  spec totals = totals_of(lines)
  claim if totals.0 == totals.1 { result.is_empty() } else { has_run_ends(result, lines, readings) }
  claim every read in result { (read.paid, read.billed) == totals }
  claim every read in result { not is_read_on(read.day, readings) }
  claim every read in result {
    read.is_skipped == is_gone_without(read.day, readings, skipped)
  }

  (paid, billed) = totals_of(lines)
  if paid == billed { return [] }

  actual = lines.filter(line => not line.bill.is_estimated)
  days = [lines[0].bill.from] + actual.map(line => line.bill.to)
  prove every line in lines { line.bill.is_estimated or days.has(line.bill.to) }

  var reads = List<MissingRead>()
  for at, day in days {
    invariant every read in reads {
      (read.paid, read.billed) == (paid, billed) and not is_read_on(read.day, readings)
    }

    invariant every read in reads {
      read.is_skipped == is_gone_without(read.day, readings, skipped)
    }

    invariant every done in days[..at] {
      not has_shares_next_to(done, lines)
        or is_read_on(done, readings)
        or any read in reads { read.day == done }
    }

    if readings.any(it => it.is_trusted and it.day == day) { continue }
    reason = reason_for(day, lines, timeline) else continue
    is_skipped = skipped.has(day) or readings.any(it => it.day == day and it.reader == :utility)
    reads.push(MissingRead { day, reason, paid, billed, is_skipped })
  }

  reads
}

// The page asks for one at a time.
pub fn asked_for(reads: [MissingRead]) -> MissingRead? {
  reads.first_where(read => not read.is_skipped)
}

// The fair total's use and the use billed, up to the last actual read.
fn totals_of(lines: [Line]) -> (Int, Int) {
  claim if every line in lines { line.bill.is_estimated } { result == (0, 0) }
  claim every last, line in lines {
    if not line.bill.is_estimated
        and every i in last + 1..lines.size { lines[i].bill.is_estimated } {
      result.0
          == lines[..last + 1].sum(it => if it.is_repriced() { it.units } else { it.bill.units })
        and result.1 == lines[..last + 1].sum(it => it.bill.units)
    }
  }

  last_read = lines.find_last_where(line => not line.bill.is_estimated) else return (0, 0)
  up_to_last_read = lines[..last_read + 1]
  paid = up_to_last_read.sum(line => Statement.of_one(line).paid_units())
  (paid, up_to_last_read.sum(line => line.bill.units))
}

spec fn is_read_on(day: Day, readings: [Reading]) -> Bool {
  any it in readings { it.is_trusted and it.day == day }
}

// A read from the utility that the owner entered and set aside counts as one that she skipped.
spec fn is_gone_without(day: Day, readings: [Reading], skipped: [Day]) -> Bool {
  skipped.has(day) or any it in readings {
    it.day == day and it.reader == :utility and not it.is_trusted
  }
}

spec fn has_shares_next_to(day: Day, lines: [Line]) -> Bool {
  any it in lines {
    it.is_repriced()
      and it.period.is_from_actual_read
      and (it.bill.from == day or it.bill.to == day)
  }
}

// Each end of a corrected run with unmeasured days has a trusted reading, or is in the list.
spec fn has_run_ends(reads: [MissingRead], lines: [Line], readings: [Reading]) -> Bool {
  every i, line in lines {
    if line.is_repriced() and line.period.is_from_actual_read {
      (from, to) = (line.bill.from, line.bill.to)
      starts_run = i == 0 or (not lines[i - 1].bill.is_estimated and lines[i - 1].bill.to == from)
      (not starts_run or is_read_on(from, readings) or any read in reads { read.day == from })
        and (line.bill.is_estimated
          or is_read_on(to, readings)
          or any read in reads { read.day == to })
    }
  }
}

// Why a day that has no trusted reading needs one, if a run starts or ends on it. Use that's spread
// across it cancels out if the bills on both sides follow the readings, but not if one is held to
// what was billed, or hasn't been entered.
fn reason_for(day: Day, lines: [Line], timeline: Timeline) -> Reason? {
  claim if has_shares_next_to(day, lines) { result is not none }

  corrected = lines.filter(it => it.is_repriced() and (it.bill.from == day or it.bill.to == day))
  sharing = corrected.find_where(it => it.period.is_from_actual_read)
  if timeline.use_on(day) is not none {
    return if corrected.size == 1 or sharing is not none { :spread_across } else { none }
  }

  if corrected[try sharing].bill.to == day { :unmeasured_before } else { :unmeasured_after }
}
