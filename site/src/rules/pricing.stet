// What some days' use costs at one rate, set out as a bill would.
import ./money { Money, Price, cost_of, is_nearest, scaled, tax_on }
import ./rates { Rate, Stretch }

pub data TierCharge { units: Int, price: Price, cost: Money }

pub data Charge { stretch: Stretch, units: Int, tiers: List<TierCharge>, fixed: Money, tax: Money }

pub fn Charge.total(self) -> Money { @tiers.sum(tier => tier.cost) + @fixed + @tax }

// Divides use among the tiers. There's one more tier than there are allowances, for the rest.
pub fn fill_tiers(units: Int, allowances: [Int]) -> List<Int> {
  require units >= 0 and allowances.all(allowance => allowance >= 0)
  claim result.size == allowances.size + 1 and result.sum() == units
  claim every filled in result { filled >= 0 }
  claim every i in 0..allowances.size { result[i] <= allowances[i] }

  // No unit goes in a later tier while an earlier one has room.
  claim every later in 0..result.size {
    every i in 0..later { result[later] == 0 or result[i] == allowances[i] }
  }

  var filled = List<Int>(), rest = units
  for allowance in allowances {
    taken = min(rest, allowance)
    filled.push(taken)
    rest -= taken
  }

  filled.push(rest)
  filled
}

// The number of days that a rate's blocks and fixed charge are for.
fn basis_days(rate: Rate, bill_days: Int) -> Int {
  match rate.basis {
    :bill => bill_days
    :thirty_days => 30
  }
}

// Whether a charge puts all of its units in its own rate's tiers, at that rate's prices.
pub spec fn Charge.is_at_its_rate(self) -> Bool {
  rate = @stretch.rate
  @tiers.size == rate.blocks.size + 1
    and @tiers.sum(tier => tier.units) == @units
    and @tiers[rate.blocks.size].price == rate.top_price
    and (every i in 0..rate.blocks.size { @tiers[i].price == rate.blocks[i].price })
    and (every tier in @tiers {
      is_nearest(tier.cost.units, tier.units * tier.price.units, 1000)
    })
}

// A stretch that's part of a bill gets its days' share of each block and of the fixed charge.
pub fn charge_for(stretch: Stretch, units: Int, bill_days: Int) -> Charge {
  require units >= 0 and bill_days > 0
  claim result.stretch == stretch and result.units == units and result.is_at_its_rate()

  (rate, days) = (stretch.rate, stretch.to - stretch.from)
  basis = basis_days(rate, bill_days)
  filled = fill_tiers(units, rate.blocks.map(block => scaled(block.size, days, basis)))
  tiers = List.filled_by(filled.size, i => {
    price = rate.blocks.get(i)?.price else rate.top_price
    TierCharge { units: filled[i], price, cost: cost_of(filled[i], price) }
  })

  fixed = Money.units(scaled(rate.fixed.units, days, basis))
  tax = tax_on(tiers.sum(tier => tier.cost) + fixed, rate.tax)
  Charge { stretch, units, tiers, fixed, tax }
}
