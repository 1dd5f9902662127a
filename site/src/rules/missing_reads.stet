// A run never makes up for the bills beside it, so without a trusted reading where it starts or
// ends, use can be paid for twice or not at all. This finds the days whose reads could mend that.
import ./days { Day }
import ./readings { Reading }
import ./statement { Line, Statement }
import ./timeline { Timeline }

// Either use was spread across the day, or a corrected run has unmeasured days next to it.
pub type Reason = spread_across | unmeasured_before | unmeasured_after

// `paid` is the fair total's use up to the last actual read, and `billed` is the bills'.
pub data MissingRead { day: Day, reason: Reason, paid: Int, billed: Int }

// Earliest first. In a preview the timeline may leave out a reading that the owner still trusts, so
// this goes by her readings too.
pub fn find_missing_reads(
  lines: [Line],
  timeline: Timeline,
  readings: [Reading],
) -> List<MissingRead> {
  last_read = lines.find_last_where(line => not line.bill.is_estimated) else return []
  settled = lines[..last_read + 1]
  billed = settled.sum(line => line.bill.units)
  paid = settled.sum(line => Statement.of_one(line).paid_units())
  if paid == billed { return [] }

  actual = lines.filter(line => not line.bill.is_estimated)
  days = [lines[0].bill.from] + actual.map(line => line.bill.to)
  days.filter_map(day => {
    if readings.any(it => it.is_trusted and it.day == day) { return none }
    MissingRead { day, reason: try reason_for(day, lines, timeline), paid, billed }
  })
}

// Why a day that has no trusted reading needs one, if a run starts or ends on it. Use that's spread
// across it cancels out if the bills on both sides follow the readings, but not if one is held to
// what was billed, or hasn't been entered.
fn reason_for(day: Day, lines: [Line], timeline: Timeline) -> Reason? {
  corrected = lines.filter(it => it.is_repriced() and (it.bill.from == day or it.bill.to == day))
  if timeline.use_on(day) is not none {
    cancels_out = corrected.count(it => not it.period.is_from_actual_read) == 2
    return if corrected.is_empty() or cancels_out { none } else { :spread_across }
  }

  line = try corrected.first_where(it => it.period.is_from_actual_read)
  if line.bill.to == day { :unmeasured_before } else { :unmeasured_after }
}
