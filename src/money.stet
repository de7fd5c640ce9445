// What a quantity costs at a component's price, without and with VAT.

import ./amounts { Amount }

// Money is counted in ten-thousandths of the currency. The largest bill is under 10^36 of them.
pub type Money = i128

pub const price_places = 20

// A price is counted in its 20th decimal place, so this is 100 billion.
pub const max_unit_price: i128 = 10_000_000_000_000_000_000_000_000_000_000

pub type Price = i128 where -max_unit_price <= it <= max_unit_price

const price_units_per_money_unit: i128 = 10_000_000_000_000_000

// `percent` is in ten-thousandths.
pub data Vat { percent: Amount, written: Text }

const hundred_percent = 1_000_000

pub data Cost { excl_vat: Money, incl_vat: Money }

pub fn total_of(costs: [Cost]) -> Cost {
  claim result.excl_vat == excl_vat_of(costs) and result.incl_vat == incl_vat_of(costs)

  Cost { excl_vat: costs.sum(each => each.excl_vat), incl_vat: costs.sum(each => each.incl_vat) }
}

pub spec fn excl_vat_of(costs: [Cost]) -> Int { costs.sum(each => each.excl_vat) }

pub spec fn incl_vat_of(costs: [Cost]) -> Int { costs.sum(each => each.incl_vat) }

// The price is for `per` of the quantity, such as 3,600 seconds.
pub fn cost(quantity: Int, per: Int, price: Price, vat: Vat?) -> Cost {
  require per > 0
  claim is_cost_of(result, quantity, per, price, vat)

  excl_vat = scaled(price, quantity, per * price_units_per_money_unit)
  percent = vat?.percent else 0
  Cost { excl_vat, incl_vat: scaled(excl_vat, hundred_percent + percent, hundred_percent) }
}

fn scaled(amount: i128, top: Int, bottom: i128) -> Money {
  require bottom > 0
  claim is_rounded(result, amount * top, bottom)

  amount.mul_div(top, bottom, :half_up) else panic("the limits on both files keep a cost in range")
}

// The exact cost is rounded once. VAT is added to that rounded cost, and the sum is rounded too.
pub spec fn is_cost_of(cost: Cost, quantity: Int, per: Int, price: Price, vat: Vat?) -> Bool {
  is_rounded(cost.excl_vat, quantity * price, per * 10_000_000_000_000_000) and match vat {
    some(rate) => is_rounded(cost.incl_vat, cost.excl_vat * (1_000_000 + rate.percent), 1_000_000)
    none => cost.incl_vat == cost.excl_vat
  }
}

// `rounded` is the whole number that's nearest to `top / bottom`, with halves away from zero.
spec fn is_rounded(rounded: Int, top: Int, bottom: Int) -> Bool {
  excess = rounded * bottom - top
  if top < 0 { -bottom <= 2 * excess < bottom } else { -bottom < 2 * excess <= bottom }
}

// VAT never makes a charge smaller, or turns a refund into a charge, and what's free stays free.
pub proof fn keeps_its_sign(cost: Cost, quantity: Int, per: Int, price: Price, vat: Vat?) {
  require quantity >= 0, per > 0, is_cost_of(cost, quantity, per, price, vat)
  claim if price >= 0 { 0 <= cost.excl_vat <= cost.incl_vat }
  claim if price <= 0 { cost.incl_vat <= cost.excl_vat <= 0 }
}
