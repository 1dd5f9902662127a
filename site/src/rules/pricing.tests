import ./helpers { tiered }

fn priced(rate: Rate, units: Int, days: Int, bill_days: Int) -> Charge {
  charge_for(RatePart { from: rate.from, to: rate.from + days, rate }, units, bill_days)
}

test "use fills the tiers in order" {
  rate = tiered("2026-01-01")
  expect [0, 100, 101, 300, 301].map(units => priced(rate, units, 31, 31).total())
    == [0, 10, 10.20, 50, 50.50]
}

test "part of a bill gets its share of the blocks and the fixed charge, and tax is on both" {
  charge = priced(Rate { ..tiered("2026-01-01"), fixed: 12, tax: 10 }, 120, 10, 30)
  expect charge.tiers.map(tier => tier.units) == [33, 67, 20]
  expect charge.fixed == 4 and charge.tax == 3.07
  expect charge.total() == 33.77
}

test "blocks that are for 30 days grow with a longer bill" {
  charge = priced(Rate { ..tiered("2026-01-01"), fixed: 12, basis: :thirty_days }, 700, 60, 60)
  expect charge.tiers.map(tier => tier.units) == [200, 400, 100]
  expect charge.fixed == 24
}

test "part of a bill gets its share of 30 days, and not of the bill, if that's the rate's basis" {
  charge = priced(Rate { ..tiered("2026-01-01"), fixed: 12, basis: :thirty_days }, 200, 15, 60)
  expect charge.tiers.map(tier => tier.units) == [50, 100, 50]
  expect charge.fixed == 6 and charge.total() == 56
}

test "half a unit of a block, or half a cent of the fixed charge or the tax, goes up" {
  // An eighth of 100 units is 12.5, an eighth of $1 is 12.5 cents, and 50% of $1.63 is 81.5 cents.
  charge = priced(Rate { ..tiered("2026-01-01"), fixed: 1, tax: 50 }, 14, 1, 8)
  expect charge.tiers.map(tier => tier.units) == [13, 1, 0]
  expect charge.fixed == 0.13 and charge.tax == 0.82
}

test "a part that's too short for a whole unit of a block passes on to the next tier" {
  rate = tiered("2026-01-01")
  expect priced(rate, 3, 1, 201).tiers.map(tier => tier.units) == [0, 1, 2]
}
