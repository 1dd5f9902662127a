// The utility's prices, and which of them is in force on each day.
import json { Json }
import ./days { Day }
import ./money { Fee, Percent, Price }

pub const max_blocks = 4

pub type Allowance = Int where 1 <= it <= 99_999_999, "Enter a whole number above 0."

// A tier that has a limit, as in "the next 300 kWh at 15 cents".
pub data Block { size: Allowance, price: Price }
pub type Blocks = List<Block> where it.size <= max_blocks

// What the blocks and the fixed charge are for. Under `thirty_days`, a longer bill gets more.
pub type Basis = bill | thirty_days

pub data Rate {
  key from: Day,
  blocks: Blocks = [],
  // The price of whatever is left when the blocks are full.
  top_price: Price,
  fixed: Fee = 0,
  tax: Percent = 0,
  basis: Basis = :bill,
}

// Each rate lasts until the next one starts, and no two start on the same day.
pub type Rates { pub readonly all: List<Rate> = [] }
  // allow(slow-guard): Rates change a few times a year, so the list stays short.
  claim every later in 0..@all.size {
    every earlier in 0..later { @all[earlier].from < @all[later].from }
  }

pub Rates is Json

pub fn Rates.new() -> Rates { Rates {} }

// Returns false if another rate starts on the same day.
pub fn Rates.add(edit self, rate: Rate) -> Bool {
  claim result == every other in old @all { other.from != rate.from }
  claim if result { is_permutation(@all, old @all + [rate]) } else { identical(self, old self) }

  if @all.any(other => other.from == rate.from) { return false }
  @all.insert(@all.find_where(other => other.from > rate.from) else @all.size, rate)
  true
}

pub fn Rates.remove(edit self, from: Day) {
  claim every rate: Rate {
    @all.has(rate) == ((old @all).has(rate) and rate.from != from)
  }

  if @all.find_where(rate => rate.from == from) is some(at) { _ = @all.remove(at) }
}

// A rate is in force from its first day until a later one has started.
pub spec fn Rates.is_in_force(self, rate: Rate, day: Int) -> Bool {
  @all.has(rate)
    and rate.from <= day
    and every other in @all { not (rate.from < other.from <= day) }
}

pub fn Rates.in_force_on(self, day: Day) -> Rate? {
  claim (result is none) == every rate in @all { day < rate.from }
  claim if result is some(rate) { @is_in_force(rate, day) }

  @all.last_where(rate => rate.from <= day)
}

// The days of a bill that are at one rate.
pub data RatePart { from: Day, to: Day, rate: Rate } where from < to

// Whether the parts cover the days from `from` to `to`, each of them exactly once.
pub spec fn covers(parts: [RatePart], from: Int, to: Int) -> Bool {
  if parts.is_empty() { return from == to }
  parts[0].from == from
    and parts[parts.size - 1].to == to
    and every i in 1..parts.size { parts[i - 1].to == parts[i].from }
}

// Each part has its own tiers, so a cut with no change of rate would alter the charge.
pub spec fn are_cut_only_at_changes(parts: [RatePart]) -> Bool {
  every i in 1..parts.size { parts[i].from == parts[i].rate.from }
}

// Cuts a period at each change of rate. It's none if the period starts before the first rate does.
pub fn Rates.parts(self, from: Day, to: Day) -> List<RatePart>? {
  require from < to
  claim (result is none) == every rate in @all { from < rate.from }
  claim if result is some(parts) { covers(parts, from, to) and are_cut_only_at_changes(parts) }
  claim if result is some(parts) {
    every part in parts {
      every day in part.from..part.to { @is_in_force(part.rate, day) }
    }
  }

  var parts = List<RatePart>(), start = from
  while start < to {
    invariant from <= start <= to and covers(parts, from, start)

    // A part only ends early where another rate starts.
    invariant parts.is_empty() or start == to or any it in @all { it.from == start }

    rate = try @in_force_on(start)
    end = min(@all.first_where(next => next.from > start)?.from else to, to)
    parts.push(RatePart { from: start, to: end, rate })
    start = end
  }

  parts
}
