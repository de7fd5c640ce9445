// Adds up a dimension's stretches into the quantities that go on the bill.

import ./sessions { Activity }
import ./stretches { Stretch }
import ./tariffs { Dimension, Outcome }

// What the stretches on one line have in common. An element is given by its position, from 0.
pub type Pricing = priced(element: Size) | undecided | unpriced

// The quantity is in ten-thousandths of a kWh or in seconds. A flat fee's is 1.
pub data Share { pricing: Pricing, quantity: Int }

pub data Usage {
  shares: List<Share>,
  last_priced: Size? = none,  // the element that wins the last priced stretch, except of a flat fee
}

pub table is_billed(dimension: Dimension, activity: Activity) -> Bool {
  :energy or :charging_time | :charging => true
  :energy or :charging_time | :parking  => false
  :parking_time             | :charging => false
  :parking_time             | :parking  => true
  :flat_fee                 | _         => true
}

pub fn measure(dimension: Dimension, found: [Stretch]) -> Usage {
  if dimension == :flat_fee {
    return Usage { shares: [Share { pricing: flat_fee(found), quantity: 1 }] }
  }

  var shares = List<Share>(), last_priced: Size? = none
  for stretch in found {
    quantity = billed_quantity(dimension, stretch)
    if quantity == 0 { continue }
    pricing = pricing_of(stretch.outcome)
    if pricing is :priced(element) { last_priced = element }
    match shares.find_where(share => share.pricing == pricing) {
      some(at) => shares[at].quantity += quantity
      none => shares.push(Share { pricing, quantity })
    }
  }

  Usage { shares, last_priced }
}

fn flat_fee(found: [Stretch]) -> Pricing {
  first = found.first_where(stretch => stretch.outcome is not :unpriced) else return :unpriced
  pricing_of(first.outcome)
}

fn billed_quantity(dimension: Dimension, stretch: Stretch) -> Int {
  if stretch.activity is some(activity) and not is_billed(dimension, activity) { return 0 }
  if dimension == :energy {
    stretch.end().energy - stretch.start().energy
  } else {
    stretch.end().second - stretch.start().second
  }
}

fn pricing_of(outcome: Outcome) -> Pricing {
  match outcome {
    :priced(element) => :priced(element)
    :undecided(_, _) => :undecided
    :unpriced => :unpriced
  }
}
