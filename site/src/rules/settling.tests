// What settling some bills does to the others, for drawn records.
import messages
import ./helpers { Gap, SomeBills, SomeReadings, bills_of, drawn_household, outcome }

with Intl = messages.English {}

test "what a settled bill charged, and for how much, changes no figure and no loose end" (
  drawn: SomeBills,
  steps: SomeReadings,
  opens_on_estimate: Bool?,
  day: Gap,
) {
  household = Household { ..drawn_household(drawn, steps, opens_on_estimate), settled_up_to: day }
  edited = household.bills.all.map(bill => {
    if bill.to <= day { Bill { ..bill, units: bill.units + 500, charged: 7 } } else { bill }
  })

  expect outcome(Household { ..household, bills: bills_of(edited) }) == outcome(household)
}

test "settling keeps each later correction, unless it splits that bill's run and says so" (
  drawn: SomeBills,
  steps: SomeReadings,
  opens_on_estimate: Bool?,
  day: Gap,
) {
  household = drawn_household(drawn, steps, opens_on_estimate)
  (after, said) = outcome(Household { ..household, settled_up_to: day })
  for was in outcome(household).0.lines {
    if was.bill.to <= day or not was.is_repriced() { continue }
    line = after.lines.first_where(it => it.bill == was.bill) else panic("that bill remains")
    if was.run is some(run) and run.first.to <= day {
      expect line.correction() == 0 and said.any(it => it.contains("an estimate that's settled"))
    } else {
      expect (line.units, line.fair()) == (was.units, was.fair())
    }
  }
}
