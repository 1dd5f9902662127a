// What the utility charged.
import json { Json }
import ./days { Day }
import ./money { Amount }
import ./readings { Dial }

// A bill that follows estimates which were too high can give use back.
pub type BilledUnits = Int where -99_999_999 <= it <= 99_999_999, "Enter at most eight digits."

// What a bill says of the meter at one of its ends. The owner may have left out the number.
pub data Read { dial: Dial?, is_estimated: Bool }

// A bill runs from one read date to the next, so `to` is also where the next bill starts.
pub data Bill {
  key from: Day,
  to: Day,
  units: BilledUnits,
  charged: Amount,
  // This is the closing read's kind too.
  is_estimated: Bool,
  opening: Read? = none,
  closing_dial: Dial? = none,
} where from < to

pub fn Bill.closing(self) -> Read { Read { dial: @closing_dial, is_estimated: @is_estimated } }

pub fn Bill.opens_on_estimate(self) -> Bool { @opening is some(read) and read.is_estimated }

pub fn Bill.is_settled(self, up_to: Day?) -> Bool { up_to is some(day) and @to <= day }

pub fn Bill.days(self) -> Int { @to - @from }

pub fn Bill.middle(self) -> Day { @from + @days() / 2 }

// In date order, and no day is on two bills.
pub type Bills { pub readonly all: List<Bill> = [] }
  // allow(slow-guard): There are about twelve bills a year, so the list stays short.
  claim every later in 0..@all.size {
    every earlier in 0..later { @all[earlier].to <= @all[later].from }
  }

pub Bills is Json

pub fn Bills.new() -> Bills { Bills {} }

pub data Overlap { other: Bill }

pub fn Bills.add(edit self, bill: Bill) {
  claim succeeds == every other in old @all { other.to <= bill.from or bill.to <= other.from }
  claim if fails { identical(self, old self) } else { is_permutation(@all, old @all + [bill]) }

  if @all.first_where(it => it.from < bill.to and bill.from < it.to) is some(other) {
    fail Overlap { other }
  }

  @all.insert(@all.find_where(other => other.from >= bill.to) else @all.size, bill)
}

pub fn Bills.remove(edit self, from: Day) {
  claim every bill: Bill {
    @all.has(bill) == ((old @all).has(bill) and bill.from != from)
  }

  if @all.find_where(bill => bill.from == from) is some(at) { _ = @all.remove(at) }
}

pub fn Bills.without_settled(self, up_to: Day?) -> Bills {
  Bills { all: @all.filter(bill => not bill.is_settled(up_to)) }
}
