// What some days' use costs at one rate, set out as a bill would.
import ./money { Money, Price, cost_of, is_nearest, scaled, tax_on }
import ./rates { Rate, RatePart }

pub data TierCharge { units: Int, price: Price, cost: Money }

pub data Charge { part: RatePart, units: Int, tiers: List<TierCharge>, fixed: Money, tax: Money }

pub fn Charge.total(self) -> Money { @tiers.sum(tier => tier.cost) + @fixed + @tax }

// Divides use among the tiers. There's one more tier than there are allowances, for the rest.
pub fn fill_tiers(units: Int, allowances: [Int]) -> List<Int> {
  require units >= 0 and allowances.all(allowance => allowance >= 0)
  claim result.size == allowances.size + 1 and result.sum() == units
  claim every filled in result { filled >= 0 }
  claim every i in 0..allowances.size { result[i] <= allowances[i] }

  // No unit goes in a later tier while an earlier one has room.
  claim every later in 0..result.size {
    every i in 0..later { result[later] == 0 or result[i] == allowances[i] }
  }

  var filled = List<Int>(), rest = units
  for allowance in allowances {
    taken = min(rest, allowance)
    filled.push(taken)
    rest -= taken
  }

  filled.push(rest)
  filled
}

// The number of days that a rate's blocks and fixed charge are for.
fn basis_days(rate: Rate, bill_days: Int) -> Int {
  match rate.basis {
    :bill => bill_days
    :thirty_days => 30
  }
}

// A part's share of a block or a fixed charge that's for a whole bill, or for 30 days. It's kept
// apart from `basis_days` and `scaled`, so that a slip in those is caught.
spec fn days_share(whole: Int, part: RatePart, bill_days: Int) -> Int {
  require whole >= 0 and bill_days > 0

  out_of = if part.rate.basis == :thirty_days { 30 } else { bill_days }
  (2 * whole * (part.to - part.from) + out_of) / (2 * out_of)
}

// Whether a charge is just what its rate makes of its units, on a bill of so many days. This leaves
// only one figure for each of its lines.
pub spec fn Charge.is_at_its_rate(self, bill_days: Int) -> Bool {
  require bill_days > 0

  rate = @part.rate
  @has_its_rates_prices()
    and @fills_tiers_in_order(bill_days)
    and @fixed.units == days_share(rate.fixed.units, @part, bill_days)
    and is_nearest(
      @tax.units,
      (@tiers.sum(tier => tier.cost.units) + @fixed.units) * rate.tax.units,
      100_000,
    )
}

// No tier holds more than its share of its block, and none has a unit while an earlier one has
// room.
spec fn Charge.fills_tiers_in_order(self, bill_days: Int) -> Bool {
  require bill_days > 0 and @tiers.size == @part.rate.blocks.size + 1

  (every tier in @tiers { tier.units >= 0 }) and every i, block in @part.rate.blocks {
    room = days_share(block.size, @part, bill_days)
    @tiers[i].units <= room
      and every later in i + 1..@tiers.size { @tiers[later].units == 0 or @tiers[i].units == room }
  }
}

// All of the units are in the rate's tiers, and each tier costs its own price, to the nearest cent.
spec fn Charge.has_its_rates_prices(self) -> Bool {
  rate = @part.rate
  @tiers.size == rate.blocks.size + 1
    and @tiers.sum(tier => tier.units) == @units
    and @tiers[rate.blocks.size].price == rate.top_price
    and (every i in 0..rate.blocks.size { @tiers[i].price == rate.blocks[i].price })
    and (every tier in @tiers {
      is_nearest(tier.cost.units, tier.units * tier.price.units, 1000)
    })
}

// A part of a bill gets its days' share of each block and of the fixed charge.
pub fn charge_for(part: RatePart, units: Int, bill_days: Int) -> Charge {
  require units >= 0 and bill_days > 0
  claim result.part == part and result.units == units and result.is_at_its_rate(bill_days)

  // A bill that's all at one rate gets that rate's own blocks and fixed charge, with no rounding.
  claim if part.rate.basis == :bill and part.to - part.from == bill_days {
    result.fixed == part.rate.fixed and every i, block in part.rate.blocks {
      result.tiers[i].units <= block.size
        and (result.tiers[i + 1].units == 0 or result.tiers[i].units == block.size)
    }
  }

  // Someone who used nothing pays for no use, and no line is ever a credit.
  claim if units == 0 {
    every tier in result.tiers { tier.cost == 0 }
  }

  claim result.fixed >= 0 and result.tax >= 0 and every tier in result.tiers { tier.cost >= 0 }

  (rate, days) = (part.rate, part.to - part.from)
  basis = basis_days(rate, bill_days)
  filled = fill_tiers(units, rate.blocks.map(block => scaled(block.size, days, basis)))
  tiers = List.filled_by(filled.size, i => {
    price = rate.blocks.get(i)?.price else rate.top_price
    TierCharge { units: filled[i], price, cost: cost_of(filled[i], price) }
  })

  fixed = Money.units(scaled(rate.fixed.units, days, basis))
  tax = tax_on(tiers.sum(tier => tier.cost) + fixed, rate.tax)
  Charge { part, units, tiers, fixed, tax }
}

// Whatever the tiers and their prices, using less never makes a charge larger.
pub proof fn less_use_never_costs_more(less: Charge, more: Charge, bill_days: Int) {
  require bill_days > 0 and less.is_at_its_rate(bill_days) and more.is_at_its_rate(bill_days)
  require less.part == more.part and less.units <= more.units
  claim every i, tier in less.tiers { tier.cost <= more.tiers[i].cost }
  claim less.fixed == more.fixed and less.tax <= more.tax
}
