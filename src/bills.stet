// Works out the bill: what each line costs, and the totals.

import ./money { Cost }
import ./sessions { Session }
import ./stretches
import ./tariffs { Dimension, Rate, Tariff }
import ./totals { Settlement }
import ./usage { Share, Usage }

const units_per_wh = 10

// Only a priced line has a cost.
pub data Line { share: Share, cost: Cost? }

// `step` is what step_size adds.
pub data Section { dimension: Dimension, lines: List<Line>, step: Line? }

// There's no settlement if the total is undecided.
pub data Bill { sections: List<Section>, settlement: Settlement? }

// The tariff has to have been read for a bill.
pub fn make(tariff: Tariff, session: Session) -> Bill {
  usages = Dimension.all.map(
    dimension => usage.measure(dimension, stretches.find(tariff, session, dimension))
  )
  is_decided = usages.all(used => used.shares.all(share => share.pricing is not :undecided))
  is_parking_priced = usages[Int(Dimension.parking_time)].last_priced is not none
  sections = Dimension.all.map(dimension => {
    used = usages[Int(dimension)]
    has_step = is_decided and is_stepped(dimension, is_parking_priced)
    Section {
      dimension,
      lines: used.shares.map(share => line_for(tariff, dimension, share)),
      step: if has_step { step_line(tariff, dimension, used) } else { none },
    }
  })

  if not is_decided { return Bill { sections, settlement: none } }
  settlement = totals.settle(sum_of(sections), tariff.min_price, tariff.max_price)
  Bill { sections, settlement }
}

table is_stepped(dimension: Dimension, is_parking_priced: Bool) -> Bool {
  :energy        | _ => true
  :charging_time | _ => not is_parking_priced
  :parking_time  | _ => is_parking_priced
  :flat_fee      | _ => false
}

fn step_line(tariff: Tariff, dimension: Dimension, used: Usage) -> Line? {
  element = try used.last_priced
  step_size = rate_of(tariff, dimension, element).step_size
  if step_size == 0 { return none }

  step = if dimension == :energy { step_size * units_per_wh } else { step_size }
  priced = used.shares.sum(share => if share.pricing is :priced(_) { share.quantity } else { 0 })
  extra = priced.round_up(step) - priced
  if extra == 0 { return none }
  line_for(tariff, dimension, Share { pricing: :priced(element), quantity: extra })
}

fn line_for(tariff: Tariff, dimension: Dimension, share: Share) -> Line {
  :priced(element) = share.pricing else return Line { share, cost: none }
  rate = rate_of(tariff, dimension, element)
  Line { share, cost: money.cost(share.quantity, dimension.per_price, rate.price, rate.vat) }
}

pub fn rate_of(tariff: Tariff, dimension: Dimension, element: Size) -> read Rate {
  component =
    tariff.elements[element].component(dimension) else panic("a winner prices its dimension")
  component.rate else panic("the tariff was read for a bill")
}

fn sum_of(sections: [Section]) -> Cost {
  var costs = List<Cost>()
  for section in sections {
    costs.extend(section.lines.filter_map(line => line.cost))
    if section.step?.cost is some(cost) { costs.push(cost) }
  }

  Cost { excl_vat: costs.sum(cost => cost.excl_vat), incl_vat: costs.sum(cost => cost.incl_vat) }
}
