// Adds up a dimension's stretches into the quantities that go on the bill.

import ./sessions { Activity, Point }
import ./stretches { Stretch }
import ./tariffs { Dimension, Outcome }

// What the stretches on one line have in common. An element is given by its position, from 0.
pub type Pricing = priced(element: Size) | undecided | unpriced

// The quantity is in ten-thousandths of a kWh or in seconds. A flat fee's is 1.
pub data Share { pricing: Pricing, quantity: Int }

pub data Usage {
  shares: List<Share>,
  last_priced: Size? = none,  // the element that wins the last priced stretch, except of a flat fee
}

pub table is_billed(dimension: Dimension, activity: Activity) -> Bool {
  :energy or :charging_time | :charging => true
  :energy or :charging_time | :parking  => false
  :parking_time             | :charging => false
  :parking_time             | :parking  => true
  :flat_fee                 | _         => true
}

pub fn measure(dimension: Dimension, found: [Stretch]) -> Usage {
  proved require every stretch in found { stretch.start().is_no_later_than(stretch.end()) }
  proved require dimension == :flat_fee or every stretch in found { stretch.activity is not none }
  claim are_shares_of(result.shares, dimension, found)
  claim if dimension != :flat_fee {
    result.last_priced == last_priced_winner(dimension, found)
      and priced_part(result.shares) == priced_quantity(dimension, found)
  }

  claim if dimension != :flat_fee {
    (result.last_priced is not none) == any share in result.shares { share.pricing is :priced(_) }
  }

  if dimension == :flat_fee {
    return Usage { shares: [Share { pricing: flat_fee(found), quantity: 1 }] }
  }

  var shares = List<Share>(), last_priced: Size? = none
  for done, stretch in found {
    invariant adds_up(shares, dimension, found[..done])
    invariant is_in_order(shares, dimension, found[..done])
    invariant every share in shares {
      any at in 0..done { is_in(share.pricing, dimension, found[at]) }
    }

    invariant every at in 0..done {
      billed(dimension, found[at]) == 0 or any share in shares { shows(found[at], share.pricing) }
    }

    invariant last_priced == last_priced_winner(dimension, found[..done])

    quantity = billed_quantity(dimension, stretch)
    if quantity == 0 { continue }
    pricing = pricing_of(stretch.outcome)
    if pricing is :priced(element) { last_priced = element }
    match shares.find_where(share => share.pricing == pricing) {
      some(at) => shares[at].quantity += quantity
      none => shares.push(Share { pricing, quantity })
    }
  }

  Usage { shares, last_priced }
}

fn flat_fee(found: [Stretch]) -> Pricing {
  first = found.first_where(stretch => stretch.outcome is not :unpriced) else return :unpriced
  pricing_of(first.outcome)
}

fn billed_quantity(dimension: Dimension, stretch: Stretch) -> Int {
  if stretch.activity is some(activity) and not is_billed(dimension, activity) { return 0 }
  if dimension == :energy {
    stretch.end().energy - stretch.start().energy
  } else {
    stretch.end().second - stretch.start().second
  }
}

fn pricing_of(outcome: Outcome) -> Pricing {
  match outcome {
    :priced(element) => :priced(element)
    :undecided(_, _) => :undecided
    :unpriced => :unpriced
  }
}

// The quantity of a stretch that the report shows as billed.
pub spec fn billed(dimension: Dimension, stretch: Stretch) -> Int {
  match (dimension, stretch.activity) {
    (:energy, some(:charging)) => stretch.end().energy - stretch.start().energy
    (:charging_time, some(:charging)) | (:parking_time, some(:parking)) =>
      stretch.end().second - stretch.start().second
    else => 0
  }
}

spec fn shows(stretch: Stretch, pricing: Pricing) -> Bool {
  match pricing {
    :priced(element) => stretch.outcome == :priced(element)
    :undecided => stretch.outcome is :undecided(_, _)
    :unpriced => stretch.outcome is :unpriced
  }
}

spec fn billed_at(pricing: Pricing, dimension: Dimension, found: [Stretch]) -> Int {
  found.sum(stretch => if shows(stretch, pricing) { billed(dimension, stretch) } else { 0 })
}

pub spec fn priced_part(shares: [Share]) -> Int {
  shares.sum(share => if share.pricing is :priced(_) { share.quantity } else { 0 })
}

pub spec fn priced_quantity(dimension: Dimension, found: [Stretch]) -> Int {
  found.sum(stretch => if stretch.outcome is :priced(_) { billed(dimension, stretch) } else { 0 })
}

pub spec fn are_shares_of(shares: [Share], dimension: Dimension, found: [Stretch]) -> Bool {
  opaque
  if dimension != :flat_fee {
    return adds_up(shares, dimension, found) and is_in_order(shares, dimension, found)
  }

  shares.size == 1
    and shares[0].quantity == 1
    and match found.find_where(stretch => stretch.outcome is not :unpriced) {
      some(first) => shows(found[first], shares[0].pricing)
      none => shares[0].pricing is :unpriced
    }
}

// All that's billed is in exactly one share, with the price that's shown for it, and nothing else
// is.
spec fn adds_up(shares: [Share], dimension: Dimension, found: [Stretch]) -> Bool {
  (every share in shares {
    share.quantity > 0 and share.quantity == billed_at(share.pricing, dimension, found)
  })
    and (every pricing: Pricing {
      billed_at(pricing, dimension, found) == 0 or any share in shares { share.pricing == pricing }
    })
    and (every i, share in shares {
      every earlier in 0..i { shares[earlier].pricing != share.pricing }
    })
    and shares.sum(share => share.quantity) == found.sum(stretch => billed(dimension, stretch))
    and priced_part(shares) == priced_quantity(dimension, found)
}

// Before any stretch of a share, there's one of each earlier share.
spec fn is_in_order(shares: [Share], dimension: Dimension, found: [Stretch]) -> Bool {
  every at, stretch in found {
    every i, share in shares {
      if is_in(share.pricing, dimension, stretch) {
        every earlier in 0..i {
          any before in 0..at { is_in(shares[earlier].pricing, dimension, found[before]) }
        }
      }
    }
  }
}

spec fn is_in(pricing: Pricing, dimension: Dimension, stretch: Stretch) -> Bool {
  shows(stretch, pricing) and billed(dimension, stretch) != 0
}

pub spec fn last_priced_winner(dimension: Dimension, found: [Stretch]) -> Size? {
  last = try found.find_last_where(
    stretch => stretch.outcome is :priced(_) and billed(dimension, stretch) != 0
  )
  found[last].outcome.sure_choice()
}

// Apart from step_size, nobody is billed for more energy or time than the whole session has.
pub proof fn bills_no_more_than_was_used(
  shares: [Share],
  dimension: Dimension,
  found: [Stretch],
  end: Point,
) {
  require dimension != :flat_fee,
    stretches.reaches(found, end),
    are_shares_of(shares, dimension, found)
  claim shares.sum(share => share.quantity)
    <= if dimension == :energy { end.energy } else { end.second }

  stays_within(dimension, found, end)
}

proof fn stays_within(dimension: Dimension, found: [Stretch], end: Point) {
  require stretches.reaches(found, end)
  claim found.sum(stretch => billed(dimension, stretch))
    <= if dimension == :energy { end.energy } else { end.second }

  if found.last() is some(last) {
    stays_within(dimension, found[..found.size - 1], last.start())
  }
}
