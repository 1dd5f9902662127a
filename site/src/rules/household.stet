// Everything that the owner enters. It's saved as one value, so Undo and backups cover all of it.
import json { Json }
import ./answers { Answers, StretchEnds }
import ./bill_pasting { PastedBill, with_pasted }
import ./bills { Bill, Bills }
import ./days { Day }
import ./entries { mistake }
import ./logbook { Logbook }
import ./printed_reads {
  Standing, counts, gives_read_on, has_utility_read, is_actual_read, is_called_estimated,
  printed_readings, standing_of,
}
import ./rates { Rate, Rates }
import ./readings { Dial, Mark, Reading, printed_id }

pub table Unit | symbol: Str | label: Str {
  kwh          | "kWh"       | "Kilowatt-hours (kWh)"
  therms       | "therms"    | "Therms"
  ccf          | "CCF"       | "Hundreds of cubic feet (CCF)"
  cubic_meters | "m³"        | "Cubic meters (m³)"
  gallons      | "gal"       | "Gallons"
}

pub table Currency | code: Str | label: Str {
  usd              | "USD"     | "US dollars"
  cad              | "CAD"     | "Canadian dollars"
  aud              | "AUD"     | "Australian dollars"
  eur              | "EUR"     | "Euros"
  gbp              | "GBP"     | "Pounds sterling"
}

pub data Account {
  name: Text = "",
  address: Text = "",
  utility: Text = "",
  number: Text = "",
  unit: Unit = :kwh,
  currency: Currency = :usd,
}

pub data Household {
  account: Account,
  // Those that she entered herself. `all_readings` adds the reads on her bills.
  readings: Logbook,
  bills: Bills,
  rates: Rates,
  is_example: Bool = false,
  // The days whose read from the utility the owner has chosen to go on without.
  skipped_reads: List<Day> = [],
  // The trust and marks of the reads on the bills, by day, where they aren't as they started.
  standings: Map<Day, Standing> = Map(),
  // A bill that ends on or before this day is settled.
  settled_up_to: Day? = none,
  answers: Answers = Answers {},
}

pub Household is Json { is_saved = true }

pub fn Household.empty() -> Household {
  Household { account: Account {}, readings: Logbook(), bills: Bills(), rates: Rates() }
}

pub fn Household.all_readings(self) -> Logbook {
  // Each one that's shown as printed has the date and number of an actual read on one of these
  // bills, and none of them calls that day's read estimated.
  claim every it in result.all {
    if it.is_printed() {
      is_actual_read(it.day, it.dial, @bills.all) and not is_called_estimated(it.day, @bills.all)
    }
  }

  // It has the earlier bill's number, no entry stands for it, and it's the only one on its day.
  claim every it in result.all {
    if it.is_printed() {
      counts(it.day, it.dial, @bills.all)
        and not has_utility_read(@readings.all, it.day, it.dial)
        and it.id == printed_id(it.day)
    }
  }

  // No read that counts is left out, unless an entry stands for it.
  claim every day: Day {
    every dial: Dial {
      if counts(day, dial, @bills.all) {
        has_utility_read(@readings.all, day, dial) or has_utility_read(result.all, day, dial)
      }
    }
  }

  // The rest are the owner's entries, whatever the bills say.
  claim result.all.filter(it => not it.is_printed())
    == @readings.all.filter(it => not it.is_printed())

  @readings.with_printed(printed_readings(@bills, @readings.all, @standings))
}

// Changes readings of either sort. Of a printed read, only its trust and marks are kept.
pub fn Household.change_readings<E>(edit self, change: fn(edit Logbook) fails E) fails E {
  claim identical(self, Household { ..old self, readings: @readings, standings: @standings })

  var logbook = @all_readings()
  change(edit logbook)
  @readings = logbook.with_printed([])
  for reading in logbook.all {
    if reading.is_printed() { @set_standing(reading.day, standing_of(reading)) }
  }
}

// Both readings are confirmed, or the page would go on to doubt the other one.
pub fn Household.accept_stretch(edit self, from: Mark, to: Mark) {
  @change_readings(it => {
    it.confirm(from.id)
    it.confirm(to.id)
  })

  ends = StretchEnds { from: from.seen(), to: to.seen() }
  if not @answers.stretches.has(ends) { @answers.stretches.push(ends) }
}

pub fn Household.accept_new_meter(edit self, first: Mark) {
  if not @answers.new_meters.has(first.seen()) { @answers.new_meters.push(first.seen()) }
}

fn Household.standing_on(self, day: Day) -> Standing { @standings.get(day) else Standing {} }

fn Household.set_standing(edit self, day: Day, standing: Standing) {
  if standing == Standing {} { _ = @standings.swap_remove(day) } else { @standings[day] = standing }
}

pub fn Household.delete_bill(edit self, from: Day) {
  // No reading that the owner entered changes.
  claim identical(self, Household { ..old self, bills: @bills, standings: @standings })

  @bills.remove(from)
  @standings.retain((day, _) => @bills.all.any(bill => gives_read_on(day, bill)))
}

// Each of the bill's reads keeps its trust and marks, even if its number or its date changes.
pub fn Household.save_bill(edit self, bill: Bill, replacing: Bill?) {
  // No reading that the owner entered changes.
  claim identical(self, Household { ..old self, bills: @bills, standings: @standings })

  was = replacing else return @bills.add(bill)
  opening = @carried(was, was.from, bill.from)
  closing = @carried(was, was.to, bill.to)
  @delete_bill(was.from)
  @bills.add(bill)
  @attach(opening, bill, bill.from)
  @attach(closing, bill, bill.to)
}

pub fn Household.paste_bills(edit self, pasted: [PastedBill]) {
  // No reading that the owner entered changes, and a refusal changes nothing at all.
  claim identical(self, Household { ..old self, bills: @bills })
  claim if fails { identical(self, old self) }

  @bills = with_pasted(@bills, pasted)
}

// What goes with a bill's read, when an edit takes it from one day to the same day or another.
fn Household.carried(self, was: Bill, from: Day, to: Day) -> Standing {
  standing = if gives_read_on(from, was) { @standing_on(from) } else { Standing {} }
  if from == to { standing } else { Standing { ..standing, confirmed_as: none } }
}

fn Household.attach(edit self, standing: Standing, bill: Bill, day: Day) {
  if gives_read_on(day, bill) { @set_standing(day, @standing_on(day).joined_by(standing)) }
}

pub fn Household.skip_read(edit self, day: Day) {
  // That day alone is skipped, and no reading, bill or rate changes, so no figure can.
  claim identical(self, Household { ..old self, skipped_reads: @skipped_reads })
  claim every it: Day {
    @skipped_reads.has(it) == (it == day or (old @skipped_reads).has(it))
  }

  if not @skipped_reads.has(day) { @skipped_reads.push(day) }
}

// A blank date clears it.
pub fn Household.settle_up_to(edit self, day: Day?, today: Day) {
  // No bill, reading or rate changes. A date after today is refused, and the old one stays.
  claim fails == (day is some(last) and last > today)
  claim if fails { identical(self, old self) }
  claim if succeeds {
    identical(self, Household { ..old self, settled_up_to: day })
  }

  if day is some(last) and last > today {
    fail mistake("Choose a date that's no later than today.")
  }

  @settled_up_to = day
}

// A record as it was when a form opened it.
pub type Opened = reading(Reading) | bill(Bill) | rate(Rate)

// Whether something else now has that record's id or first day, and would be lost in its place. A
// reading's trust doesn't count, since no form changes it. A printed read that has gone counts too,
// since only a bill can bring it back.
pub fn Household.has_superseded(self, opened: Opened) -> Bool {
  match opened {
    :reading(was) => {
      now = @all_readings().get(was.id) else return was.is_printed()
      now != Reading { ..was, is_trusted: now.is_trusted, is_confirmed: now.is_confirmed }
    }
    :bill(was) => @bills.all.any(it => it.from == was.from and it != was)
    :rate(was) => @rates.all.any(it => it.from == was.from and it != was)
  }
}
