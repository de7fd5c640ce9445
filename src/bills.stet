// Works out the bill: what each line costs, and the totals.

import ./money { Cost }
import ./sessions { Session }
import ./stretches
import ./tariffs { Dimension, Rate, Tariff }
import ./usage { Share }

// Only a priced line has a cost.
pub data Line { share: Share, cost: Cost? }

pub data Section { dimension: Dimension, lines: List<Line> }

// The total is none if it's undecided.
pub data Bill { sections: List<Section>, total: Cost? }

// The tariff has to have been read for a bill.
pub fn make(tariff: Tariff, session: Session) -> Bill {
  usages = Dimension.all.map(
    dimension => usage.measure(dimension, stretches.find(tariff, session, dimension))
  )
  is_decided = usages.all(used => used.shares.all(share => share.pricing is not :undecided))
  sections = Dimension.all.map(dimension => Section {
    dimension,
    lines: usages[Int(dimension)].shares.map(share => line_for(tariff, dimension, share)),
  })

  Bill { sections, total: if is_decided { sum_of(sections) } else { none } }
}

fn line_for(tariff: Tariff, dimension: Dimension, share: Share) -> Line {
  :priced(element) = share.pricing else return Line { share, cost: none }
  rate = rate_of(tariff, dimension, element)
  Line { share, cost: money.cost(share.quantity, dimension.per_price, rate.price, rate.vat) }
}

pub fn rate_of(tariff: Tariff, dimension: Dimension, element: Size) -> read Rate {
  component =
    tariff.elements[element].component(dimension) else panic("a winner prices its dimension")
  component.rate else panic("the tariff was read for a bill")
}

fn sum_of(sections: [Section]) -> Cost {
  costs = sections.flat_map(section => section.lines.filter_map(line => line.cost))
  Cost { excl_vat: costs.sum(cost => cost.excl_vat), incl_vat: costs.sum(cost => cost.incl_vat) }
}
