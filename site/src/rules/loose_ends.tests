import messages
import ./advice { describe }
import ./helpers { Drawn, Gap, Short, even_part, statement_of }
import ./household { Account }
import ./rates { Rate }
import ./readings { Reading, trusted_marks }
import ./wording { date }

with Intl = messages.English {}

type FewBills = List<Drawn> where 1 <= it.size <= 7
type FewDays = List<Gap> where 2 <= it.size <= 4

// What the meter really showed on each day, and the bills from a utility that reads it truly and
// otherwise estimates 50. The meter runs before the first bill, and after the last.
fn honest_records(drawn: FewBills) -> (List<Int>, List<Bill>) {
  var dials = List.filled_by(6, day => 7 * day), bills = List<Bill>()
  var billed_to = dials[5]
  for i, each in drawn {
    from = dials.size - 1
    for day in 0..each.days {
      dials.push(dials[from + day] + even_part(each.units, each.days, day))
    }

    to = dials.size - 1
    is_estimated = each.fate != :actual and i < drawn.size - 1
    units = if is_estimated { 50 } else { dials[to] - billed_to }
    billed_to += units
    is_lost = each.fate == :lost and 0 < i < drawn.size - 1
    if not is_lost {
      bills.push(Bill { from, to, units, charged: 1, is_estimated })
    }
  }

  while dials.size <= 40 { dials.push(dials[dials.size - 1] + 7) }
  (dials, bills)
}

// The last bill is an actual one, so honest bills come to just what was used.
test "the fair total is for the true use, once each read that the loose ends ask for is entered" (
  drawn: FewBills,
  read_on: FewDays,
  rate_from: Short,
) {
  (dials, bills) = honest_records(drawn)
  rates = [Rate { from: each(0, 5 + rate_from), top_price: 0.10 }]
  var days = read_on.map(day => Int(day))
  loop {
    readings = List.filled_by(days.size, id => Reading { id, day: days[id], dial: dials[days[id]] })
    found = statement_of(bills, readings, rates)
    said = find_loose_ends(found.lines, trusted_marks(readings)).map(it => describe(it, Account {}))
    asked = bills.flat_map(bill => [bill.from, bill.to]).filter(day => {
      said.any(text => text.starts_with("You have no trusted reading for {date(day)}, "))
    })

    expect asked.is_empty() == (found.paid_units() == bills.sum(bill => bill.units))
    day = asked.first() else return
    expect not days.has(day)
    expect day == bills[0].from or bills.any(bill => bill.to == day and not bill.is_estimated)
    days.push(day)
  }
}
