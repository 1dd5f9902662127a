// The actual reads on the bills count as readings. They're worked out from the bills each time, and
// only what the owner says about them is saved, so none can outlive or differ from its bill.
import ./bills { Bill, Bills, Read }
import ./days { Day }
import ./readings { Dial, Event, Reading, Seen, printed_id }

// What the owner has said about the read on some day.
pub data Standing {
  is_trusted: Bool = true,
  event: Event = :nothing,
  // The number that she said was right. Any other is checked afresh.
  confirmed_as: Dial? = none,
}

pub fn standing_of(reading: Reading) -> Standing {
  Standing {
    is_trusted: reading.is_trusted,
    event: reading.event,
    confirmed_as: if reading.is_confirmed { reading.dial } else { none },
  }
}

// For when an edit brings a second read to this one's day.
pub fn Standing.joined_by(self, other: Standing) -> Standing {
  Standing {
    is_trusted: @is_trusted and other.is_trusted,
    event: if @event == :nothing { other.event } else { @event },
    confirmed_as: if @confirmed_as is none { other.confirmed_as } else { @confirmed_as },
  }
}

// The claims about these reads go by the next four functions, which share no code with the rest.
pub spec fn is_called_estimated(day: Day, bills: [Bill]) -> Bool {
  any bill in bills {
    (bill.to == day and bill.is_estimated)
      or (bill.from == day and bill.opening?.is_estimated == true)
  }
}

pub spec fn is_actual_read(day: Day, dial: Dial, bills: [Bill]) -> Bool {
  any bill in bills {
    (bill.to == day and bill.closing_dial == dial and not bill.is_estimated)
      or (bill.from == day and bill.opening == Read { dial, is_estimated: false })
  }
}

// No bill calls it estimated, and it has the earlier bill's number if there is one.
pub spec fn counts(day: Day, dial: Dial, bills: [Bill]) -> Bool {
  is_actual_read(day, dial, bills) and not is_called_estimated(day, bills) and every bill in bills {
    bill.to != day or bill.closing_dial is none or bill.closing_dial == dial
  }
}

pub spec fn has_utility_read(readings: [Reading], day: Day, dial: Dial) -> Bool {
  any it in readings { it.day == day and it.dial == dial and it.reader == :utility }
}

pub fn read_on(day: Day, bill: Bill) -> Read? {
  if day == bill.to { return bill.closing() }
  if day == bill.from { bill.opening } else { none }
}

// Whether a bill has an actual read with a number on that day, whatever any other bill calls it.
pub fn gives_read_on(day: Day, bill: Bill) -> Bool {
  read_on(day, bill) is some(read) and read.dial is not none and not read.is_estimated
}

// The bill whose number counts on a day. Of two, that's the earlier.
pub fn bill_giving(day: Day, bills: Bills) -> Bill? {
  if bills.all.any(bill => read_on(day, bill)?.is_estimated == true) { return none }
  bills.all.first_where(bill => gives_read_on(day, bill))
}

// Earliest first. One is left out if the owner has entered it as the utility's reading.
pub fn printed_readings(
  bills: Bills,
  entered: [Reading],
  standings: Map<Day, Standing>,
) -> List<Reading> {
  claim every i in 1..result.size { result[i - 1].id < result[i].id }
  claim every it in result {
    it.id == printed_id(it.day)
      and it.reader == :utility
      and counts(it.day, it.dial, bills.all)
      and not has_utility_read(entered, it.day, it.dial)
  }

  claim every day: Day {
    every dial: Dial {
      if counts(day, dial, bills.all) {
        has_utility_read(entered, day, dial) or has_utility_read(result, day, dial)
      }
    }
  }

  read_days(bills).filter_map(day => {
    dial = try read_on(day, try bill_giving(day, bills))?.dial
    if entered.any(it => it.seen() == Seen { day, dial } and it.reader == :utility) { return none }

    standing = standings.get(day) else Standing {}
    Reading {
      id: printed_id(day),
      day,
      dial,
      reader: :utility,
      event: standing.event,
      is_trusted: standing.is_trusted,
      is_confirmed: standing.confirmed_as == dial,
    }
  })
}

// Each day that a bill starts or ends on, once.
fn read_days(bills: Bills) -> List<Day> {
  claim every later in 0..result.size {
    every earlier in 0..later { result[earlier] < result[later] }
  }

  claim every bill in bills.all { result.has(bill.from) and result.has(bill.to) }

  var days = List<Day>()
  for at, bill in bills.all {
    invariant if at == 0 { days.is_empty() } else { days.last() == bills.all[at - 1].to }

    if days.last() != bill.from { days.push(bill.from) }
    days.push(bill.to)
  }

  days
}
