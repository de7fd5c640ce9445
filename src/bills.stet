// Works out the bill: what each line costs, and the totals.

part bill_in_cents

import decimal { Places }
import ./amounts { amount_places }
import ./cents { Apportioned }
import ./money { Cost, Money, excl_vat_of, incl_vat_of }
import ./rates { Rate, RatedTariff }
import ./sessions { Session }
import ./stretches
import ./tariffs { Dimension }
import ./totals { Settlement, Totals }
import ./usage { Share, Usage }

const units_per_wh = 10

pub data Line {
  dimension: Dimension,
  share: Share,
  is_for_step: Bool,  // whether the share is what step_size adds
  cost: Cost,         // zero unless the share is priced
}

pub data Bill {
  lines: List<Line>,        // as they're printed
  settlement: Settlement?,  // none if the total is undecided
  rounding: Money = 0,      // what the lines lack of the total with VAT, which only cents can cause
  places: Places,           // every amount is counted in this decimal place
}

pub fn make(rated: RatedTariff, session: Session) -> Bill {
  claim result.places == 4 and result.rounding == 0
  claim are_in_order(result.lines)

  // The lines have just the quantities and the prices of the report's stretches.
  claim every dimension in Dimension.all {
    found = stretches.find(rated.tariff, session, dimension)
    usage.are_shares_of(shares_in(result.lines, dimension), dimension, found)
  }

  claim every dimension in Dimension.all {
    found = stretches.find(rated.tariff, session, dimension)
    step = step_in(result.lines, dimension)
    if may_be_stepped(result, dimension) {
      is_right_step(
        step,
        rated,
        dimension,
        usage.last_priced_winner(dimension, found),
        usage.priced_quantity(dimension, found),
      )
    } else {
      step is none
    }
  }

  claim every line in result.lines { has_right_cost(line, rated) }

  // The lines add up exactly, and there's no total if any of them is in doubt.
  claim (result.settlement is none) == is_undecided(result)
  claim result.adds_up()
  claim if result.settlement is some(settled) {
    totals.is_settlement(
      settled,
      excl_vat_of(result.costs()),
      incl_vat_of(result.costs()),
      rated.min_price,
      rated.max_price,
    )
  }

  usages = Dimension.all.map(
    dimension => usage.measure(dimension, stretches.find(rated.tariff, session, dimension))
  )
  is_decided = usages.all(used => used.shares.all(share => share.pricing is not :undecided))
  is_parking_priced = usages[Int(Dimension.parking_time)].last_priced is not none
  has_step = Dimension.all.map(dimension => is_decided and is_stepped(dimension, is_parking_priced))
  lines = all_lines(rated, usages, has_step)
  if not is_decided {
    return Bill { lines, settlement: none, places: amount_places }
  }

  sum = money.total_of(lines.map(line => line.cost))
  settlement = totals.settle(sum, rated.min_price, rated.max_price)
  Bill { lines, settlement, places: amount_places }
}

table is_stepped(dimension: Dimension, is_parking_priced: Bool) -> Bool {
  :energy        | _ => true
  :charging_time | _ => not is_parking_priced
  :parking_time  | _ => is_parking_priced
  :flat_fee      | _ => false
}

// Both lists have an item for each dimension.
fn all_lines(rated: RatedTariff, usages: [Usage], has_step: [Bool]) -> List<Line> {
  proved require usages.size == Dimension.all.size, has_step.size == Dimension.all.size
  claim are_in_order(result) and every line in result { has_right_cost(line, rated) }
  claim every i, dimension in Dimension.all {
    has_lines_for(result, rated, dimension, usages[i], has_step[i])
  }

  var lines = List<Line>()
  for done, dimension in Dimension.all {
    invariant every line in lines { Int(line.dimension) < done and has_right_cost(line, rated) }
    invariant every i in 0..done {
      has_lines_for(lines, rated, Dimension.all[i], usages[i], has_step[i])
    }

    more = lines_for(rated, dimension, usages[done], has_step[done])
    proof dimensions_stay_apart(lines, more, dimension)
    lines += more
  }

  lines
}

fn lines_for(rated: RatedTariff, dimension: Dimension, used: Usage, has_step: Bool) -> List<Line> {
  claim every line in result { line.dimension == dimension and has_right_cost(line, rated) }
  claim are_in_order(result) and has_lines_for(result, rated, dimension, used, has_step)

  var lines = used.shares.map(share => line_for(rated, dimension, share, is_for_step: false))

  // No line is for step_size yet, so shares_in keeps them all.
  proof filter_all(lines, line => line.dimension == dimension and not line.is_for_step)
  if has_step and step_share(rated, dimension, used) is some(share) {
    lines.push(line_for(rated, dimension, share, is_for_step: true))
  }

  lines
}

// What step_size adds, if anything.
fn step_share(rated: RatedTariff, dimension: Dimension, used: Usage) -> Share? {
  claim is_right_step(result, rated, dimension, used.last_priced, usage.priced_part(used.shares))

  element = try used.last_priced
  step_size = rated.rate_of(dimension, element).step_size
  if step_size == 0 { return none }

  step = if dimension == :energy { step_size * units_per_wh } else { step_size }
  priced = used.shares.sum(share => if share.pricing is :priced(_) { share.quantity } else { 0 })
  extra = priced.round_up(step) - priced
  if extra == 0 { none } else { Share { pricing: :priced(element), quantity: extra } }
}

fn line_for(rated: RatedTariff, dimension: Dimension, share: Share, is_for_step: Bool) -> Line {
  claim result.dimension == dimension and result.share == share
  claim result.is_for_step == is_for_step and has_right_cost(result, rated)

  cost = if share.pricing is :priced(element) {
    rate = rated.rate_of(dimension, element)
    money.cost(share.quantity, dimension.per_price, rate.price, rate.vat)
  } else {
    Cost { excl_vat: 0, incl_vat: 0 }
  }

  Line { dimension, share, is_for_step, cost }
}

spec fn Bill.costs(self) -> [Cost] { @lines.map(line => line.cost) }

// Before any limit, the lines add up exactly to the totals.
pub spec fn Bill.adds_up(self) -> Bool {
  if @settlement is some(settled) {
    settled.starts_from(excl_vat_of(@costs()), incl_vat_of(@costs()) + @rounding)
  }
}

// The dimensions are in the report's order, and a line for step_size ends its dimension.
spec fn are_in_order(lines: [Line]) -> Bool {
  every i in 1..lines.size {
    (before, after) = (lines[i - 1], lines[i])
    Int(before.dimension) < Int(after.dimension)
      or (before.dimension == after.dimension and not before.is_for_step)
  }
}

// The shares on a dimension's lines, apart from step_size's.
spec fn shares_in(lines: [Line], dimension: Dimension) -> [Share] {
  lines.filter(line => line.dimension == dimension and not line.is_for_step).map(line => line.share)
}

spec fn step_in(lines: [Line], dimension: Dimension) -> Share? {
  lines.first_where(line => line.dimension == dimension and line.is_for_step)?.share
}

spec fn has_lines_for(
  lines: [Line],
  rated: RatedTariff,
  dimension: Dimension,
  used: Usage,
  has_step: Bool,
) -> Bool {
  step = step_in(lines, dimension)
  shares_in(lines, dimension) == used.shares
    and if has_step {
      is_right_step(step, rated, dimension, used.last_priced, usage.priced_part(used.shares))
    } else {
      step is none
    }
}

spec fn is_undecided(bill: Bill) -> Bool {
  any dimension in Dimension.all {
    any share in shares_in(bill.lines, dimension) { share.pricing is :undecided }
  }
}

spec fn may_be_stepped(bill: Bill, dimension: Dimension) -> Bool {
  has_priced_parking = any share in shares_in(bill.lines, :parking_time) {
    share.pricing is :priced(_)
  }

  time: Dimension = if has_priced_parking { :parking_time } else { :charging_time }
  not is_undecided(bill) and (dimension == :energy or dimension == time)
}

// The rate of the component whose price the report shows.
spec fn shown_rate(rated: RatedTariff, dimension: Dimension, element: Size) -> Rate? {
  at = try (try rated.tariff.elements.get(element)).find_component(dimension)
  (try rated.rates.get(element)).get(at)
}

// Less than one step is added, at the last priced stretch's price, and that makes whole steps.
spec fn is_right_step(
  added: Share?,
  rated: RatedTariff,
  dimension: Dimension,
  last_priced: Size?,
  priced: Int,
) -> Bool {
  opaque
  element = last_priced else return added is none
  rate = shown_rate(rated, dimension, element) else return false
  step = rate.step_size * if dimension == :energy { 10 } else { 1 }
  match added {
    some(share) => share.pricing == :priced(element)
      and 0 < share.quantity < step
      and (priced + share.quantity) % step == 0
    none => step == 0 or priced % step == 0
  }
}

spec fn has_right_cost(line: Line, rated: RatedTariff) -> Bool {
  opaque
  :priced(element) =
    line.share.pricing else return line.cost.excl_vat == 0 and line.cost.incl_vat == 0
  per = match line.dimension {
    :energy => 10_000
    :charging_time | :parking_time => 60 * 60
    :flat_fee => 1
  }

  shown_rate(rated, line.dimension, element) is some(rate)
    and money.is_cost_of(line.cost, line.share.quantity, per, rate.price, rate.vat)
}

// Adding the lines of a new dimension changes no other dimension's shares or step.
proof fn dimensions_stay_apart(earlier: [Line], added: [Line], dimension: Dimension) {
  require every line in earlier { line.dimension != dimension }
  require every line in added { line.dimension == dimension }
  claim every each: Dimension {
    own = if each == dimension { added } else { earlier }
    shares_in(earlier + added, each) == shares_in(own, each)
      and step_in(earlier + added, each) == step_in(own, each)
  } by {
    filter_join(earlier, added, line => line.dimension == each and not line.is_for_step)
  }
}
