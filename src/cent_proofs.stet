// The terms of cents' claims, and the lemmas that they need.
part of cents

// Halves go away from zero.
pub spec fn nearest_cent(amount: Int) -> Int {
  opaque
  if amount < 0 { -((50 - amount) / 100) } else { (amount + 50) / 100 }
}

pub spec fn is_nearest_to(shown: Cost, exact: Cost) -> Bool {
  shown.excl_vat == nearest_cent(exact.excl_vat) and shown.incl_vat == nearest_cent(exact.incl_vat)
}

// So an amount that's in whole cents doesn't move at all.
pub spec fn moves_under_a_cent(shown: Int, exact: Int) -> Bool { -100 < 100 * shown - exact < 100 }

// Equal costs stay equal, and unequal ones don't change places.
pub spec fn is_rounding_of(shown: Cost, exact: Cost) -> Bool {
  moves_under_a_cent(shown.excl_vat, exact.excl_vat)
    and moves_under_a_cent(shown.incl_vat, exact.incl_vat)
    and (exact.incl_vat < exact.excl_vat or shown.incl_vat >= shown.excl_vat)
    and (exact.incl_vat > exact.excl_vat or shown.incl_vat <= shown.excl_vat)
}

pub spec fn nearest_cents_add_up(costs: [Cost]) -> Bool {
  costs.sum(cost => nearest_cent(cost.excl_vat)) == nearest_cent(excl_vat_of(costs))
    and costs.sum(cost => nearest_cent(cost.incl_vat)) == nearest_cent(incl_vat_of(costs))
}

// At most a cent is left over, and only by totals of opposite signs that end in half a cent.
pub spec fn is_left_over(cents: Int, first: Int, second: Int) -> Bool {
  if cents == 0 { return true }
  -1 <= cents <= 1
    and min(first, second) < 0 < max(first, second)
    and first.floor_mod(100) == 50
    and second.floor_mod(100) == 50
}

spec fn Plan.is_sound(self, costs: [Cost]) -> Bool {
  opaque
  @leeways.size == costs.size
    and (every i, cost in costs { is_leeway_for(@leeways[i], cost) })
    and (every leeway in @leeways { is_tight(leeway) })
    and is_sum_of(@whole, @leeways)
    and holds(@whole, 1, @target.excl_vat, @target.incl_vat)
}

// The nearest cents make the target, and every line can still have them.
spec fn Plan.has_nearest(self, costs: [Cost]) -> Bool {
  opaque
  @leeways.size == costs.size
    and (every i, cost in costs { has_nearest(@leeways[i], cost) })
    and @target.excl_vat == costs.sum(cost => nearest_cent(cost.excl_vat))
    and @target.incl_vat == costs.sum(cost => nearest_cent(cost.incl_vat))
}

spec fn can_be_nearest(leeway: Leeway, cost: Cost, others: Leeway, target: Cost) -> Bool {
  excl_vat = target.excl_vat - nearest_cent(cost.excl_vat)
  incl_vat = target.incl_vat - nearest_cent(cost.incl_vat)
  has_nearest(leeway, cost) and holds(others, 1, excl_vat, incl_vat)
}

// Each of the three spans holds only values that the other two allow.
spec fn are_tight(
  excl_low: Int,
  excl_high: Int,
  incl_low: Int,
  incl_high: Int,
  vat_low: Int,
  vat_high: Int,
) -> Bool {
  incl_low - vat_high <= excl_low <= excl_high <= incl_high - vat_low
    and excl_low + vat_low <= incl_low <= incl_high <= excl_high + vat_high
    and incl_low - excl_high <= vat_low <= vat_high <= incl_high - excl_low
}

spec fn is_tight(leeway: Leeway) -> Bool {
  Leeway { excl_vat, incl_vat, vat } = leeway
  are_tight(excl_vat.low, excl_vat.high, incl_vat.low, incl_vat.high, vat.low, vat.high)
}

spec fn is_narrow(leeway: Leeway) -> Bool {
  leeway.excl_vat.high <= leeway.excl_vat.low + 1
    and leeway.incl_vat.high <= leeway.incl_vat.low + 1
}

spec fn is_fixed(leeway: Leeway, column: Column) -> Bool {
  leeway.span(column).low == leeway.span(column).high
}

spec fn Span.is_inside(self, outer: Span) -> Bool { outer.low <= @low and @high <= outer.high }

spec fn is_inside(inner: Leeway, outer: Leeway) -> Bool {
  inner.excl_vat.is_inside(outer.excl_vat)
    and inner.incl_vat.is_inside(outer.incl_vat)
    and inner.vat.is_inside(outer.vat)
}

spec fn Span.reaches(self, other: Span, cents: Int) -> Bool {
  @low + other.low <= cents <= @high + other.high
}

spec fn reaches(leeway: Leeway, others: Leeway, target: Cost) -> Bool {
  leeway.excl_vat.reaches(others.excl_vat, target.excl_vat)
    and leeway.incl_vat.reaches(others.incl_vat, target.incl_vat)
    and leeway.vat.reaches(others.vat, target.incl_vat - target.excl_vat)
}

spec fn Span.is_near(self, exact: Int) -> Bool {
  moves_under_a_cent(@low, exact) and moves_under_a_cent(@high, exact)
}

// It holds only roundings of the cost.
spec fn is_leeway_for(leeway: Leeway, cost: Cost) -> Bool {
  opaque
  is_tight(leeway)
    and is_narrow(leeway)
    and leeway.excl_vat.is_near(cost.excl_vat)
    and leeway.incl_vat.is_near(cost.incl_vat)
    and (cost.incl_vat < cost.excl_vat or leeway.vat.low >= 0)
    and (cost.incl_vat > cost.excl_vat or leeway.vat.high <= 0)
}

// `scale` of the amounts make a cent.
spec fn holds(leeway: Leeway, scale: Int, excl_vat: Int, incl_vat: Int) -> Bool {
  scale * leeway.excl_vat.low <= excl_vat <= scale * leeway.excl_vat.high
    and scale * leeway.incl_vat.low <= incl_vat <= scale * leeway.incl_vat.high
    and scale * leeway.vat.low <= incl_vat - excl_vat <= scale * leeway.vat.high
}

spec fn has_nearest(leeway: Leeway, cost: Cost) -> Bool {
  holds(leeway, 1, nearest_cent(cost.excl_vat), nearest_cent(cost.incl_vat))
}

spec fn sum_holds(leeways: [Leeway], scale: Int, excl_vat: Int, incl_vat: Int) -> Bool {
  scale * leeways.sum(each => each.excl_vat.low)
      <= excl_vat
      <= scale * leeways.sum(each => each.excl_vat.high)
    and scale * leeways.sum(each => each.incl_vat.low)
      <= incl_vat
      <= scale * leeways.sum(each => each.incl_vat.high)
    and scale * leeways.sum(each => each.vat.low)
      <= incl_vat - excl_vat
      <= scale * leeways.sum(each => each.vat.high)
}

spec fn is_sum_of(sum: Leeway, leeways: [Leeway]) -> Bool {
  sum.excl_vat.low == leeways.sum(each => each.excl_vat.low)
    and sum.excl_vat.high == leeways.sum(each => each.excl_vat.high)
    and sum.incl_vat.low == leeways.sum(each => each.incl_vat.low)
    and sum.incl_vat.high == leeways.sum(each => each.incl_vat.high)
    and sum.vat.low == leeways.sum(each => each.vat.low)
    and sum.vat.high == leeways.sum(each => each.vat.high)
}

proof fn sum_is_tight(leeways: [Leeway]) {
  require every leeway in leeways { is_tight(leeway) }
  claim are_tight(
    leeways.sum(each => each.excl_vat.low),
    leeways.sum(each => each.excl_vat.high),
    leeways.sum(each => each.incl_vat.low),
    leeways.sum(each => each.incl_vat.high),
    leeways.sum(each => each.vat.low),
    leeways.sum(each => each.vat.high),
  )

  if leeways.size > 0 { sum_is_tight(leeways[..leeways.size - 1]) }
}

proof fn sum_surrounds(leeways: [Leeway], costs: [Cost]) {
  require leeways.size == costs.size
  require every i, cost in costs { holds(leeways[i], 100, cost.excl_vat, cost.incl_vat) }
  claim sum_holds(leeways, 100, excl_vat_of(costs), incl_vat_of(costs))

  if costs.size > 0 {
    sum_surrounds(leeways[..costs.size - 1], costs[..costs.size - 1])
  }
}

proof fn sum_has_nearest(leeways: [Leeway], costs: [Cost]) {
  require leeways.size == costs.size, every i, cost in costs { has_nearest(leeways[i], cost) }
  claim sum_holds(
    leeways,
    1,
    costs.sum(cost => nearest_cent(cost.excl_vat)),
    costs.sum(cost => nearest_cent(cost.incl_vat)),
  )

  if costs.size > 0 {
    sum_has_nearest(leeways[..costs.size - 1], costs[..costs.size - 1])
  }
}
