// Rounds costs to cents, so that they still add up to their totals.
//
// The two totals can't be met one at a time, since a cost without VAT counts in both. So each line
// has a Leeway, and its costs are fixed one by one, always leaving the totals within reach.

import ./money { Cost, Money }

pub const places = 2

const units_per_cent = 100

pub fn nearest(amount: Money) -> Money {
  amount.div_round(units_per_cent, :half_up) else panic("a quotient is no larger than its amount")
}

pub fn nearest_cost(cost: Cost) -> Cost {
  Cost { excl_vat: nearest(cost.excl_vat), incl_vat: nearest(cost.incl_vat) }
}

// All is in cents. `rounding` is what the total with VAT has that no cost can take.
pub data Apportioned { costs: List<Cost>, rounding: Money }

// Rounds each cost up or down, so that together they make the nearest cents to their sums.
pub fn apportion(costs: [Cost]) -> Apportioned {
  var leeways = costs.map(cost => Leeway.of(cost))
  var whole = sum_of(leeways)
  var target = nearest_cost(total_of(costs))

  // Totals of -0.105 and 0.105 are rounded a whole cent further apart, which may be out of reach.
  vat = target.incl_vat - target.excl_vat
  rounding = vat - vat.clamp(whole.vat.low, whole.vat.high)
  target.incl_vat -= rounding

  for turn in turns(costs, target) {
    leeway = leeways[turn.line]
    others = whole.without(leeway)
    amount = amount_in(costs[turn.line], turn.column)
    fixed = fix(leeway, turn.column, nearest(amount), others, target)
    leeways[turn.line] = fixed
    whole = others.plus(fixed)
  }

  Apportioned { costs: leeways.map(leeway => leeway.lowest()), rounding }
}

fn total_of(costs: [Cost]) -> Cost {
  Cost { excl_vat: costs.sum(cost => cost.excl_vat), incl_vat: costs.sum(cost => cost.incl_vat) }
}

type Column = excl_vat | incl_vat

data Turn { line: Size, column: Column }

// The last turns may have to give way. So a column that adds up as it is goes first, and then the
// amounts that are closest to a whole cent.
fn turns(costs: [Cost], target: Cost) -> List<Turn> {
  var listed = List<Turn>()
  for line in 0..costs.size {
    listed.push(Turn { line, column: :excl_vat })
    listed.push(Turn { line, column: :incl_vat })
  }

  unadjusted = total_of(costs.map(cost => nearest_cost(cost)))
  listed.sorted_by(turn => {
    is_off = amount_in(unadjusted, turn.column) != amount_in(target, turn.column)
    over = amount_in(costs[turn.line], turn.column).floor_mod(units_per_cent)
    (is_off, min(over, units_per_cent - over))
  })
}

// Fixes one of a line's costs, at `wanted` unless the other lines then couldn't make up the target.
fn fix(leeway: Leeway, column: Column, wanted: Money, others: Leeway, target: Cost) -> Leeway {
  span = leeway.span(column)
  (first, second) = if wanted <= span.low { (span.low, span.high) } else { (span.high, span.low) }
  preferred = leeway.fixed_at(column, first)
  if others.plus(preferred).has(target) { preferred } else { leeway.fixed_at(column, second) }
}

// A range of cents, which includes both ends.
data Span { low: Money, high: Money }

fn Span.around(amount: Money) -> Span {
  Span { low: amount.floor_div(units_per_cent), high: -(-amount).floor_div(units_per_cent) }
}

fn Span.has(self, cents: Money) -> Bool { @low <= cents <= @high }

fn Span.plus(self, other: Span) -> Span { Span { low: @low + other.low, high: @high + other.high } }

// Undoes `plus`.
fn Span.without(self, other: Span) -> Span {
  Span { low: @low - other.low, high: @high - other.high }
}

// What may be left when one of `other` is subtracted from one of these.
fn Span.minus(self, other: Span) -> Span {
  Span { low: @low - other.high, high: @high - other.low }
}

fn Span.within(self, other: Span) -> Span {
  Span { low: max(@low, other.low), high: min(@high, other.high) }
}

// What a line, or a sum of lines, may still come to. `vat` is the difference between the others.
data Leeway { excl_vat: Span, incl_vat: Span, vat: Span }

// Rounding may hide a line's VAT, but never makes some up or turns it round.
fn Leeway.of(cost: Cost) -> Leeway {
  excl_vat = Span.around(cost.excl_vat)
  incl_vat = Span.around(cost.incl_vat)
  var vat = incl_vat.minus(excl_vat)
  if cost.incl_vat >= cost.excl_vat { vat.low = max(vat.low, 0) }
  if cost.incl_vat <= cost.excl_vat { vat.high = min(vat.high, 0) }
  Leeway { excl_vat, incl_vat, vat }
}

fn Leeway.span(self, column: Column) -> Span {
  match column {
    :excl_vat => @excl_vat
    :incl_vat => @incl_vat
  }
}

fn Leeway.has(self, cost: Cost) -> Bool {
  @excl_vat.has(cost.excl_vat)
    and @incl_vat.has(cost.incl_vat)
    and @vat.has(cost.incl_vat - cost.excl_vat)
}

fn Leeway.lowest(self) -> Cost { Cost { excl_vat: @excl_vat.low, incl_vat: @incl_vat.low } }

fn Leeway.fixed_at(self, column: Column, cents: Money) -> Leeway {
  point = Span { low: cents, high: cents }
  (excl_vat, incl_vat) = match column {
    :excl_vat => (point, @incl_vat.within(point.plus(@vat)))
    :incl_vat => (@excl_vat.within(point.minus(@vat)), point)
  }

  Leeway { excl_vat, incl_vat, vat: incl_vat.minus(excl_vat) }
}

fn Leeway.plus(self, other: Leeway) -> Leeway {
  Leeway {
    excl_vat: @excl_vat.plus(other.excl_vat),
    incl_vat: @incl_vat.plus(other.incl_vat),
    vat: @vat.plus(other.vat),
  }
}

fn Leeway.without(self, other: Leeway) -> Leeway {
  Leeway {
    excl_vat: @excl_vat.without(other.excl_vat),
    incl_vat: @incl_vat.without(other.incl_vat),
    vat: @vat.without(other.vat),
  }
}

fn sum_of(leeways: [Leeway]) -> Leeway {
  var sum = Leeway.of(Cost { excl_vat: 0, incl_vat: 0 })
  for leeway in leeways { sum = sum.plus(leeway) }
  sum
}

fn amount_in(cost: Cost, column: Column) -> Money {
  match column {
    :excl_vat => cost.excl_vat
    :incl_vat => cost.incl_vat
  }
}
