// Rounds costs to cents, so that they still add up to their totals.
//
// The two totals can't be met one at a time, since a cost without VAT counts in both. So each line
// has a Leeway, and its costs are fixed one by one, always leaving the totals within reach.

part cent_proofs

import ./money { Cost, Money, excl_vat_of, incl_vat_of, total_of }

pub const places = 2

const units_per_cent = 100

pub fn nearest(amount: Money) -> Money {
  claim result == nearest_cent(amount)

  amount.div_round(units_per_cent, :half_up) else panic("a quotient is no larger than its amount")
}

pub fn nearest_cost(cost: Cost) -> Cost {
  Cost { excl_vat: nearest(cost.excl_vat), incl_vat: nearest(cost.incl_vat) }
}

// All is in cents. `rounding` is what the total with VAT has that no cost can take.
pub data Apportioned { costs: List<Cost>, rounding: Money }

// Rounds each cost up or down, so that together they make the nearest cents to their sums.
pub fn apportion(costs: [Cost]) -> Apportioned {
  claim result.costs.size == costs.size
  claim every i, cost in costs { is_rounding_of(result.costs[i], cost) }
  claim excl_vat_of(result.costs) == nearest_cent(excl_vat_of(costs))
  claim incl_vat_of(result.costs) + result.rounding == nearest_cent(incl_vat_of(costs))
  claim is_left_over(result.rounding, excl_vat_of(costs), incl_vat_of(costs))

  // Nothing gives way unless it has to.
  claim if nearest_cents_add_up(costs) {
    result.rounding == 0 and every i, cost in costs { is_nearest_to(result.costs[i], cost) }
  }

  var plan = Plan(costs)
  order = turns(costs, plan.target)
  for done, turn in order {
    // The lines can still make the target, whichever costs have been fixed.
    invariant plan.is_sound(costs) and plan.leeways.size == costs.size
    invariant every at in 0..done { is_fixed(plan.leeways[order[at].line], order[at].column) }
    invariant if nearest_cents_add_up(costs) { plan.has_nearest(costs) }

    plan.take_turn(costs, turn)
  }

  Apportioned { costs: plan.finish(costs), rounding: plan.rounding }
}

// `whole` is the sum of the lines' leeways, and always has the target in it.
data Plan { leeways: List<Leeway>, whole: Leeway, target: Cost, rounding: Money }

fn Plan.new(costs: [Cost]) -> Plan {
  claim result.leeways.size == costs.size and result.is_sound(costs)
  claim result.target.excl_vat == nearest_cent(excl_vat_of(costs))
  claim result.target.incl_vat + result.rounding == nearest_cent(incl_vat_of(costs))
  claim is_left_over(result.rounding, excl_vat_of(costs), incl_vat_of(costs))
  claim if nearest_cents_add_up(costs) { result.rounding == 0 and result.has_nearest(costs) }

  leeways = costs.map(cost => Leeway.of(cost))
  whole = sum_of(leeways)
  proof sum_is_tight(leeways)
  proof sum_surrounds(leeways, costs)
  proof sum_has_nearest(leeways, costs)
  (target, rounding) = aim(whole, total_of(costs))
  Plan { leeways, whole, target, rounding }
}

// Totals of -0.105 and 0.105 are rounded a whole cent further apart, which may be out of reach.
fn aim(whole: Leeway, total: Cost) -> (Cost, Money) {
  proved require is_tight(whole), holds(whole, 100, total.excl_vat, total.incl_vat)
  claim holds(whole, 1, result.0.excl_vat, result.0.incl_vat)
  claim result.0.excl_vat == nearest_cent(total.excl_vat)
  claim result.0.incl_vat + result.1 == nearest_cent(total.incl_vat)
  claim is_left_over(result.1, total.excl_vat, total.incl_vat)
  claim if has_nearest(whole, total) { result.1 == 0 }

  Cost { excl_vat, incl_vat } = nearest_cost(total)
  vat = (incl_vat - excl_vat).clamp(whole.vat.low, whole.vat.high)
  (Cost { excl_vat, incl_vat: excl_vat + vat }, incl_vat - excl_vat - vat)
}

fn Plan.take_turn(edit self, costs: [Cost], turn: Turn) {
  proved require @leeways.size == costs.size, turn.line < costs.size, @is_sound(costs)
  claim @leeways.size == costs.size and @is_sound(costs)
  claim @target == old @target and @rounding == old @rounding
  claim is_fixed(@leeways[turn.line], turn.column)
  claim every i, leeway in @leeways { is_inside(leeway, (old @leeways)[i]) }
  claim if (old self).has_nearest(costs) { @has_nearest(costs) }

  leeway = @leeways[turn.line]
  others = @whole.without(leeway)
  prove is_tight(others) by { sum_is_tight(@leeways.without(turn.line)) }
  prove if @has_nearest(costs) { can_be_nearest(leeway, costs[turn.line], others, @target) } by {
    sum_has_nearest(@leeways.without(turn.line), costs.without(turn.line))
  }

  fixed = fix(leeway, costs[turn.line], turn.column, others, @target)
  @leeways[turn.line] = fixed
  @whole = others.plus(fixed)
}

fn Plan.finish(self, costs: [Cost]) -> List<Cost> {
  proved require @leeways.size == costs.size, @is_sound(costs)
  proved require every leeway in @leeways {
    is_fixed(leeway, :excl_vat) and is_fixed(leeway, :incl_vat)
  }

  claim result.size == costs.size and every i, cost in costs { is_rounding_of(result[i], cost) }
  claim excl_vat_of(result) == @target.excl_vat and incl_vat_of(result) == @target.incl_vat
  claim if @has_nearest(costs) {
    every i, cost in costs { is_nearest_to(result[i], cost) }
  }

  @leeways.map(leeway => Cost { excl_vat: leeway.excl_vat.low, incl_vat: leeway.incl_vat.low })
}

type Column = excl_vat | incl_vat

data Turn { line: Size, column: Column }

// The last turns may have to give way. So a column that adds up as it is goes first, and then the
// amounts that are closest to a whole cent.
fn turns(costs: [Cost], target: Cost) -> List<Turn> {
  claim every turn in result { turn.line < costs.size }
  claim every line in 0..costs.size {
    result.has(Turn { line, column: :excl_vat }) and result.has(Turn { line, column: :incl_vat })
  }

  var listed = List<Turn>()
  for line in 0..costs.size {
    listed.push(Turn { line, column: :excl_vat })
    listed.push(Turn { line, column: :incl_vat })
  }

  unadjusted = total_of(costs.map(cost => nearest_cost(cost)))
  listed.sorted_by(turn => {
    is_off = amount_in(unadjusted, turn.column) != amount_in(target, turn.column)
    over = amount_in(costs[turn.line], turn.column).floor_mod(units_per_cent)
    (is_off, min(over, units_per_cent - over))
  })
}

// Fixes one of a line's costs, at its nearest cent unless the others then couldn't make the target.
fn fix(leeway: Leeway, cost: Cost, column: Column, others: Leeway, target: Cost) -> Leeway {
  proved require is_leeway_for(leeway, cost), is_tight(others), reaches(leeway, others, target)
  claim is_leeway_for(result, cost) and is_inside(result, leeway) and is_fixed(result, column)
  claim reaches(result, others, target)
  claim if can_be_nearest(leeway, cost, others, target) { has_nearest(result, cost) }

  wanted = nearest(amount_in(cost, column))
  span = leeway.span(column)
  (first, second) = if wanted <= span.low { (span.low, span.high) } else { (span.high, span.low) }
  preferred = leeway.fixed_at(column, first)
  if others.plus(preferred).has(target) { preferred } else { leeway.fixed_at(column, second) }
}

// A range of cents, which includes both ends.
data Span { low: Money, high: Money }

fn Span.around(amount: Money) -> Span {
  Span { low: amount.floor_div(units_per_cent), high: -(-amount).floor_div(units_per_cent) }
}

fn Span.has(self, cents: Money) -> Bool { @low <= cents <= @high }

fn Span.plus(self, other: Span) -> Span { Span { low: @low + other.low, high: @high + other.high } }

// Undoes `plus`.
fn Span.without(self, other: Span) -> Span {
  Span { low: @low - other.low, high: @high - other.high }
}

// What may be left when one of `other` is subtracted from one of these.
fn Span.minus(self, other: Span) -> Span {
  Span { low: @low - other.high, high: @high - other.low }
}

fn Span.within(self, other: Span) -> Span {
  Span { low: max(@low, other.low), high: min(@high, other.high) }
}

// What a line, or a sum of lines, may still come to. `vat` is the difference between the others.
data Leeway { excl_vat: Span, incl_vat: Span, vat: Span }

// Rounding may hide a line's VAT, but never makes some up or turns it round.
fn Leeway.of(cost: Cost) -> Leeway {
  claim is_leeway_for(result, cost) and has_nearest(result, cost)
  claim holds(result, 100, cost.excl_vat, cost.incl_vat)

  excl_vat = Span.around(cost.excl_vat)
  incl_vat = Span.around(cost.incl_vat)
  var vat = incl_vat.minus(excl_vat)
  if cost.incl_vat >= cost.excl_vat { vat.low = max(vat.low, 0) }
  if cost.incl_vat <= cost.excl_vat { vat.high = min(vat.high, 0) }
  Leeway { excl_vat, incl_vat, vat }
}

fn Leeway.span(self, column: Column) -> Span {
  match column {
    :excl_vat => @excl_vat
    :incl_vat => @incl_vat
  }
}

fn Leeway.has(self, cost: Cost) -> Bool {
  @excl_vat.has(cost.excl_vat)
    and @incl_vat.has(cost.incl_vat)
    and @vat.has(cost.incl_vat - cost.excl_vat)
}

fn Leeway.fixed_at(self, column: Column, cents: Money) -> Leeway {
  point = Span { low: cents, high: cents }
  (excl_vat, incl_vat) = match column {
    :excl_vat => (point, @incl_vat.within(point.plus(@vat)))
    :incl_vat => (@excl_vat.within(point.minus(@vat)), point)
  }

  Leeway { excl_vat, incl_vat, vat: incl_vat.minus(excl_vat) }
}

fn Leeway.plus(self, other: Leeway) -> Leeway {
  Leeway {
    excl_vat: @excl_vat.plus(other.excl_vat),
    incl_vat: @incl_vat.plus(other.incl_vat),
    vat: @vat.plus(other.vat),
  }
}

fn Leeway.without(self, other: Leeway) -> Leeway {
  Leeway {
    excl_vat: @excl_vat.without(other.excl_vat),
    incl_vat: @incl_vat.without(other.incl_vat),
    vat: @vat.without(other.vat),
  }
}

fn sum_of(leeways: [Leeway]) -> Leeway {
  claim is_sum_of(result, leeways)

  var sum = Leeway.of(Cost { excl_vat: 0, incl_vat: 0 })
  for leeway in leeways { sum = sum.plus(leeway) }
  sum
}

fn amount_in(cost: Cost, column: Column) -> Money {
  match column {
    :excl_vat => cost.excl_vat
    :incl_vat => cost.incl_vat
  }
}
