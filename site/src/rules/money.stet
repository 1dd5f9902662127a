// Amounts of money, and the one way that they're rounded.

pub type Money = Decimal(2)
pub type FivePlaces = Decimal(5)
pub type ThreePlaces = Decimal(3)

// These limits are far beyond any household's bills. They keep every total from overflowing.
pub type Amount = Money where -10_000_000 <= it <= 10_000_000, "Enter at most 10,000,000."
pub type Fee = Money where 0 <= it <= 100_000, "Enter an amount from 0 to 100,000."
pub type Price = FivePlaces where 0 <= it <= 1000, "Enter a price from 0 to 1,000."
pub type Percent = ThreePlaces where 0 <= it <= 100, "Enter a percentage from 0 to 100."

// Whether `rounded` is the whole number nearest to `top / bottom`, with a half going up.
pub spec fn is_nearest(rounded: Int, top: Int, bottom: Int) -> Bool {
  -bottom < 2 * (rounded * bottom - top) <= bottom
}

// `amount * top / bottom`, to the nearest whole number.
pub fn scaled(amount: Int, top: Int, bottom: Int) -> Int {
  require amount >= 0 and top >= 0 and bottom > 0
  claim result >= 0 and is_nearest(result, amount * top, bottom)

  Int((i128(amount) * top * 2 + bottom) / (i128(bottom) * 2))
}

expect scaled(5, 1, 2) == 3 and scaled(7, 1, 3) == 2 and scaled(8, 1, 3) == 3

pub fn cost_of(units: Int, price: Price) -> Money {
  require units >= 0
  claim result.units >= 0 and is_nearest(result.units, units * price.units, 1000)

  Money.units(scaled(units, price.units, 1000))
}

expect cost_of(217, 0.112) == 24.30 and cost_of(1, 0.005) == 0.01

pub fn tax_on(amount: Money, tax: Percent) -> Money {
  require amount >= 0
  claim result.units >= 0 and is_nearest(result.units, amount.units * tax.units, 100_000)

  Money.units(scaled(amount.units, tax.units, 100_000))
}

expect tax_on(200, 6.125) == 12.25
