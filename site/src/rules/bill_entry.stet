// Checks a bill as it was typed or pasted.
import time
import ./bills { Bill, BilledUnits, Overlap, Read }
import ./days { Day }
import ./entries { Mistake, mistake, past_day }
import ./money { Amount }
import ./readings { Dial }
import ./wording { period }

pub type Kind = actual | estimated

pub fn kind_of(read: Read) -> Kind {
  if read.is_estimated { :estimated } else { :actual }
}

// Whatever was left blank is none.
pub data BillEntry {
  start: time.Date?,
  end: time.Date?,
  opening: Dial?,
  opening_kind: Kind?,
  closing: Dial?,
  kind: Kind?,
  units: BilledUnits?,
  charged: Amount?,
}

pub fn BillEntry.to_bill(self, today: Day) -> Bill {
  // No kind is ever assumed, so an estimate can't be taken for an actual read.
  claim if succeeds {
    @kind == kind_of(result.closing()) and @opening_kind == result.opening.map(it => kind_of(it))
  }

  claim if succeeds {
    result.opening?.dial == @opening and result.closing_dial == @closing
  }

  from = past_day(@start, "the start date", today)
  to = past_day(@end, "the end date", today)
  if to <= from { fail mistake("The end date has to be after the start date.") }
  if @opening is not none and @opening_kind is none {
    fail mistake("Choose whether the opening read is actual or estimated.")
  }

  kind = @kind else fail mistake("Choose whether the bill is actual or estimated.")
  Bill {
    from,
    to,
    units: use_billed(@units, @opening, @closing),
    charged: @charged else fail mistake("Enter the amount that was charged."),
    is_estimated: kind == :estimated,
    opening: @opening_kind.map(it => Read { dial: @opening, is_estimated: it == :estimated }),
    closing_dial: @closing,
  }
}

fn use_billed(units: BilledUnits?, opening: Dial?, closing: Dial?) -> BilledUnits {
  claim if units is some(given) { succeeds and result == given }
  claim if units is none {
    if opening is some(first) and closing is some(last) and first <= last {
      succeeds and result == last - first
    } else {
      fails
    }
  }

  if units is some(given) { return given }
  (some(first), some(last)) =
    (opening, closing) else fail mistake("Enter the use that was billed, or both reads.")
  if last < first {
    fail mistake("The number fell, so enter the use that was billed.")
  }

  last - first
}

pub fn overlap_mistake(overlap: Overlap) -> Mistake {
  mistake("That overlaps the bill for {period(overlap.other.from, overlap.other.to)}.")
}
