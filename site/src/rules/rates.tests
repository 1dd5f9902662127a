import ./days { on }
import ./helpers { flat, rates_of }

test "a new rate applies from its first day, whatever order they were entered in" {
  rates = rates_of([flat("2026-02-01", 0.2), flat("2026-01-01", 0.1)])
  expect rates.in_force_on(on("2025-12-31")) is none
  expect rates.in_force_on(on("2026-01-31"))?.top_price == 0.1
  expect rates.in_force_on(on("2026-02-01"))?.top_price == 0.2
}

test "a period is cut at each change inside it, and not at one on its closing day" {
  rates = rates_of([flat("2026-01-01", 0.1), flat("2026-01-20", 0.2), flat("2026-02-10", 0.3)])
  parts = rates.parts(on("2026-01-10"), on("2026-02-10")) else panic("there's a rate")
  expect parts.map(part => part.to - part.from) == [10, 21]
  expect parts.map(part => part.rate.top_price) == [0.1, 0.2]
}

test "two rates can't start on one day, until the first is removed" {
  var rates = rates_of([flat("2026-01-01", 0.1)])
  expect not rates.add(flat("2026-01-01", 0.2))
  rates.remove(on("2026-01-01"))
  expect rates.add(flat("2026-01-01", 0.2))
}
