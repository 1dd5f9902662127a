// The reads on the bills, as bills are added, edited and deleted.
import ./bills { Read }
import ./days { on }
import ./helpers { Drawn, Gap, Rise, bill, even_part, reading, statement_of }
import ./readings { Event }

fn actual(from: Str, to: Str, opening: Int, closing: Int) -> Bill {
  Bill {
    ..bill(from, to, 300, 30),
    is_estimated: false,
    opening: Read { dial: opening, is_estimated: false },
    closing_dial: closing,
  }
}

const january = actual("2026-01-01", "2026-01-31", 1000, 1300)
const february = actual("2026-01-31", "2026-03-02", 1300, 1600)

// The read on Jan 31 is set aside, confirmed and marked as a rollover.
fn with_marked_read(bills: [Bill]) -> Household {
  var household = Household.empty()
  for each in bills { household.save_bill(each, none) }
  household.change_readings(logbook => {
    read = logbook.get(printed_id(january.to)) else panic("that read counts")
    logbook.update(Reading { ..read, is_trusted: false, is_confirmed: true, event: :rollover })
  })

  household
}

fn listed(household: Household) -> List<Text> {
  household.all_readings().by_date().map(it => {
    is_marked = not it.is_trusted and it.event == :rollover
    expect is_marked or (it.is_trusted and it.event == :nothing)
    "{it.dial}{if is_marked { " marked" } else { "" }}{if it.is_confirmed { " confirmed" } else { "" }}"
  })
}

test "a read keeps its trust and marks through edits, and a new number or date is checked afresh" {
  (edited, read) = each(
    (Bill { ..january, charged: 31 }, "1300 marked confirmed"),
    (Bill { ..january, from: on("2026-01-02") }, "1300 marked confirmed"),
    (Bill { ..january, closing_dial: 1310 }, "1310 marked"),
    (Bill { ..january, to: on("2026-02-01") }, "1300 marked"),
  )
  var household = with_marked_read([january])
  household.save_bill(edited, january)
  expect listed(household) == ["1000", read]
}

test "a shared read keeps them while its date is moved, one bill at a time" {
  var household = with_marked_read([january, february])
  household.save_bill(Bill { ..february, from: on("2026-02-01") }, february)
  expect listed(household) == ["1000", "1300 marked confirmed", "1300 marked", "1600"]
  household.save_bill(Bill { ..january, to: on("2026-02-01") }, january)
  expect listed(household) == ["1000", "1300 marked", "1600"]
}

test "a read that's moved onto another bill's keeps them, whichever of the two had them" {
  later = Bill { ..february, from: on("2026-02-01") }
  var household = with_marked_read([january, later])
  (edited, was) = each((february, later), (Bill { ..january, to: later.from }, january))
  household.save_bill(edited, was)
  expect listed(household)[1].starts_with("1300 marked") and listed(household).size == 3
}

test "they last while any bill gives the read, and no longer" {
  var household = with_marked_read([january, february])
  household.save_bill(Bill { ..january, is_estimated: true }, january)
  expect listed(household) == ["1000", "1600"]
  household.delete_bill(january.from)
  expect listed(household) == ["1300 marked confirmed", "1600"]
  household.delete_bill(february.from)
  household.save_bill(february, none)
  expect listed(household) == ["1300", "1600"]
}

test "only an entry from the utility, with the same date and number, stands for a read" {
  var household = with_marked_read([january])
  household.readings.add(reading("2026-01-31", 1300))
  household.readings.add(Reading { ..reading("2026-01-31", 1299), reader: :utility })
  expect listed(household) == ["1000", "1300 marked confirmed", "1300", "1299"]
  household.readings.update(Reading { ..household.readings.all[1], dial: 1300 })
  expect listed(household) == ["1000", "1300", "1300"]
  household.readings.remove(2)
  expect listed(household) == ["1000", "1300 marked confirmed", "1300"]
}

// With so few days and numbers, bills often share a read, and often disagree on it.
type Few = Int where 0 <= it <= 4
type Number = Int where 0 <= it <= 1
data Slip { from: Few, extra: Number, opening: (Number?, Bool)?, closing: (Number?, Bool) }

type Move =
  | add(Slip)
  | change(Few, Slip)
  | delete(Few)
  | enter(Few, Number, Bool)
  | mark(Few, Event)

fn bill_of(slip: Slip) -> Bill {
  Bill {
    from: slip.from,
    to: slip.from + 1 + slip.extra,
    units: 0,
    charged: 0,
    is_estimated: slip.closing.1,
    opening: slip.opening.map(((dial, is_estimated)) => Read { dial, is_estimated }),
    closing_dial: slip.closing.0,
  }
}

fn after(move: Move, before: Household) -> Household {
  var household = copy before
  match move {
    :add(slip) => household.save_bill(bill_of(slip), none)
    :change(at, slip) => household.save_bill(bill_of(slip), before.bills.all.get(at))
    :delete(from) => household.delete_bill(from)
    :enter(day, dial, is_own) => household.change_readings(it => {
      it.add(Reading { id: 0, day, dial, reader: if is_own { :household } else { :utility } })
    })
    :mark(day, event) => household.change_readings(it => {
      if it.get(printed_id(day)) is some(read) {
        it.update(Reading { ..read, event, is_trusted: not read.is_trusted })
      }
    })
  }

  household
}

// The README's rule, a day at a time. It calls none of the rules.
fn model(household: Household) -> List<(Int, Int)> {
  var reads = List<(Int, Int)>()
  for day in 0..7 {
    var said = List<Read>()
    if household.bills.all.first_where(it => it.to == day) is some(earlier) {
      said.push(Read { dial: earlier.closing_dial, is_estimated: earlier.is_estimated })
    }

    if household.bills.all.first_where(it => it.from == day)?.opening is some(read) {
      said.push(read)
    }

    dial = said.filter_map(it => it.dial).first() else continue
    entries =
      household.readings.all.filter(it => it.reader == :utility).map(it => (it.day, it.dial))
    if said.all(it => not it.is_estimated) and not entries.has((day, dial)) {
      reads.push((day, dial))
    }
  }

  reads
}

test "in any order of changes, the reads that count match a model, and no entry changes" (
  moves: List<Move>,
) {
  var household = Household.empty()
  for move in moves {
    before = copy household
    household = after(move, before) catch _ { continue }
    all = household.all_readings().all
    expect all.filter(it => it.is_printed()).map(it => (Int(it.day), Int(it.dial)))
      == model(household)
    expect all.filter(it => not it.is_printed()) == household.readings.all
    expect (household.readings == before.readings) == (move is not :enter(_, _, _))

    // Adding or deleting a bill changes the trust and marks of no read that stays.
    if move is not :add(_) | :delete(_) { continue }
    for was in before.all_readings().all {
      now = all.first_where(it => it.id == was.id) else continue
      expect (now.is_trusted, now.event) == (was.is_trusted, was.event)
    }
  }
}

type FewBills = List<(Drawn, Rise)> where it.size <= 8

// The meter is read truly, and each estimate is anything at all. The owner may have lost any bill,
// such as the earliest ones, and has one true reading of her own.
test "from honest bills as printed, the fair total is for just the use billed up to the last read" (
  drawn: FewBills,
  own_day: Gap,
) {
  var household = Household.empty(), dials: List<Int> = [0]
  var opening = Read { dial: 0, is_estimated: false }
  for (each, guess) in drawn {
    (from, start) = (dials.size - 1, opening.dial else panic("each read has a number"))
    for i in 0..each.days {
      dials.push(dials[from + i] + even_part(each.units, each.days, i))
    }

    is_estimated = each.fate == :estimated or (each.fate == :lost and guess % 2 == 0)
    (to, end) = (dials.size - 1, if is_estimated { start + guess } else { dials[dials.size - 1] })
    bill = Bill {
      from,
      to,
      units: end - start,
      charged: 1,
      is_estimated,
      opening,
      closing_dial: end,
    }

    if each.fate != :lost { household.save_bill(bill, none) }
    opening = bill.closing()
  }

  if dials.get(own_day) is some(dial) {
    household.readings.add(Reading { id: 0, day: own_day, dial })
  }

  rate = Rate { from: 0, top_price: 0.10 }
  lines = statement_of(household.bills.all, household.all_readings().all, [rate]).lines
  last = lines.find_last_where(line => not line.bill.is_estimated) else return
  expect lines[..last + 1].sum(line => if line.is_repriced() {
    line.units
  } else {
    line.bill.units
  }) == lines[..last + 1].sum(line => line.bill.units)
}
