// Works out the bill: what each line costs, and the totals.

import ./money { Cost }
import ./rates { Rate, RatedTariff }
import ./sessions { Session }
import ./stretches
import ./tariffs { Dimension }
import ./totals { Settlement }
import ./usage { Share, Usage }

const units_per_wh = 10

// Only a priced line has a cost.
pub data Line { share: Share, cost: Cost? }

// `step` is what step_size adds.
pub data Section { dimension: Dimension, lines: List<Line>, step: Line? }

// There's no settlement if the total is undecided.
pub data Bill { sections: List<Section>, settlement: Settlement? }

pub fn make(rated: RatedTariff, session: Session) -> Bill {
  claim result.sections.size == Dimension.all.size

  // The lines have just the quantities and the prices of the report's stretches.
  claim every i, section in result.sections {
    dimension = Dimension.all[i]
    found = stretches.find(rated.tariff, session, dimension)
    section.dimension == dimension and usage.are_shares_of(section.shares(), dimension, found)
  }

  claim every i, section in result.sections {
    dimension = Dimension.all[i]
    found = stretches.find(rated.tariff, session, dimension)
    if may_be_stepped(result, dimension) {
      has_right_step(
        section,
        rated,
        usage.last_priced_winner(dimension, found),
        usage.priced_quantity(dimension, found),
      )
    } else {
      section.step is none
    }
  }

  claim every section in result.sections { has_right_costs(section, rated) }

  // The lines add up exactly, and there's no total if any of them is in doubt.
  claim (result.settlement is none) == is_undecided(result)
  claim if result.settlement is some(settled) {
    totals.is_settlement(
      settled,
      result.sections.sum(section => section.excl_vat()),
      result.sections.sum(section => section.incl_vat()),
      rated.min_price,
      rated.max_price,
    )
  }

  usages = Dimension.all.map(
    dimension => usage.measure(dimension, stretches.find(rated.tariff, session, dimension))
  )
  is_decided = usages.all(used => used.shares.all(share => share.pricing is not :undecided))
  is_parking_priced = usages[Int(Dimension.parking_time)].last_priced is not none
  sections = Dimension.all.map(dimension => {
    has_step = is_decided and is_stepped(dimension, is_parking_priced)
    section_for(rated, dimension, usages[Int(dimension)], has_step)
  })

  if not is_decided { return Bill { sections, settlement: none } }
  settlement = totals.settle(sum_of(sections), rated.min_price, rated.max_price)
  Bill { sections, settlement }
}

table is_stepped(dimension: Dimension, is_parking_priced: Bool) -> Bool {
  :energy        | _ => true
  :charging_time | _ => not is_parking_priced
  :parking_time  | _ => is_parking_priced
  :flat_fee      | _ => false
}

fn section_for(rated: RatedTariff, dimension: Dimension, used: Usage, has_step: Bool) -> Section {
  claim result.dimension == dimension and result.shares() == used.shares
  claim has_right_costs(result, rated)
  claim if has_step {
    has_right_step(result, rated, used.last_priced, usage.priced_part(used.shares))
  } else {
    result.step is none
  }

  Section {
    dimension,
    lines: used.shares.map(share => line_for(rated, dimension, share)),
    step: if has_step { step_line(rated, dimension, used) } else { none },
  }
}

fn step_line(rated: RatedTariff, dimension: Dimension, used: Usage) -> Line? {
  element = try used.last_priced
  step_size = rated.rate_of(dimension, element).step_size
  if step_size == 0 { return none }

  step = if dimension == :energy { step_size * units_per_wh } else { step_size }
  priced = used.shares.sum(share => if share.pricing is :priced(_) { share.quantity } else { 0 })
  extra = priced.round_up(step) - priced
  if extra == 0 { return none }
  line_for(rated, dimension, Share { pricing: :priced(element), quantity: extra })
}

fn line_for(rated: RatedTariff, dimension: Dimension, share: Share) -> Line {
  claim result.share == share and has_right_cost(result, rated, dimension)

  :priced(element) = share.pricing else return Line { share, cost: none }
  rate = rated.rate_of(dimension, element)
  Line { share, cost: money.cost(share.quantity, dimension.per_price, rate.price, rate.vat) }
}

fn sum_of(sections: [Section]) -> Cost {
  claim result.excl_vat == sections.sum(section => section.excl_vat())
  claim result.incl_vat == sections.sum(section => section.incl_vat())

  var sum = Cost { excl_vat: 0, incl_vat: 0 }
  for section in sections {
    for line in section.lines { add_line(edit sum, line) }
    if section.step is some(line) { add_line(edit sum, line) }
  }

  sum
}

fn add_line(edit sum: Cost, line: Line) {
  cost = line.cost else return
  sum.excl_vat += cost.excl_vat
  sum.incl_vat += cost.incl_vat
}

spec fn Section.shares(self) -> [Share] { @lines.map(line => line.share) }

pub spec fn Section.excl_vat(self) -> Int {
  @lines.sum(line => line.cost?.excl_vat else 0) + (@step?.cost?.excl_vat else 0)
}

pub spec fn Section.incl_vat(self) -> Int {
  @lines.sum(line => line.cost?.incl_vat else 0) + (@step?.cost?.incl_vat else 0)
}

spec fn is_undecided(bill: Bill) -> Bool {
  any section in bill.sections {
    any share in section.shares() { share.pricing is :undecided }
  }
}

spec fn may_be_stepped(bill: Bill, dimension: Dimension) -> Bool {
  has_priced_parking = any section in bill.sections {
    section.dimension == :parking_time
      and any share in section.shares() { share.pricing is :priced(_) }
  }

  time: Dimension = if has_priced_parking { :parking_time } else { :charging_time }
  not is_undecided(bill) and (dimension == :energy or dimension == time)
}

// The rate of the component whose price the report shows.
spec fn shown_rate(rated: RatedTariff, dimension: Dimension, element: Size) -> Rate? {
  at = try (try rated.tariff.elements.get(element)).find_component(dimension)
  (try rated.rates.get(element)).get(at)
}

// Less than one step is added, at the last priced stretch's price, and that makes whole steps.
spec fn has_right_step(
  section: Section,
  rated: RatedTariff,
  last_priced: Size?,
  priced: Int,
) -> Bool {
  opaque
  dimension = section.dimension
  element = last_priced else return section.step is none
  rate = shown_rate(rated, dimension, element) else return false
  step = rate.step_size * if dimension == :energy { 10 } else { 1 }
  match section.step {
    some(line) => line.share.pricing == :priced(element)
      and 0 < line.share.quantity < step
      and (priced + line.share.quantity) % step == 0
    none => step == 0 or priced % step == 0
  }
}

spec fn has_right_costs(section: Section, rated: RatedTariff) -> Bool {
  opaque
  (every line in section.lines { has_right_cost(line, rated, section.dimension) })
    and if section.step is some(line) { has_right_cost(line, rated, section.dimension) }
}

spec fn has_right_cost(line: Line, rated: RatedTariff, dimension: Dimension) -> Bool {
  :priced(element) = line.share.pricing else return line.cost is none
  per = match dimension {
    :energy => 10_000
    :charging_time | :parking_time => 60 * 60
    :flat_fee => 1
  }

  shown_rate(rated, dimension, element) is some(rate)
    and line.cost is some(cost)
    and money.is_cost_of(cost, line.share.quantity, per, rate.price, rate.vat)
}
