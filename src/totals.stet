// Keeps a bill's totals within the tariff's min_price and max_price.

import ./money { Cost, Money }
import ./rates { PriceLimit }

// The second is none if the VAT is unknown.
pub data Totals { excl_vat: Money, incl_vat: Money? }

// The totals before a limit are given just if it changes one of them.
pub data Settlement { before_min: Totals?, before_max: Totals?, due: Totals }

type Side = floor | ceiling

pub fn settle(sum: Cost, min_price: PriceLimit?, max_price: PriceLimit?) -> Settlement {
  claim is_settlement(result, sum.excl_vat, sum.incl_vat, min_price, max_price)

  // Nobody pays more than max_price, or less than a min_price that isn't above it.
  claim if max_price is some(high) {
    result.due.excl_vat <= high.excl_vat
      and if high.incl_vat is some(most) and result.due.incl_vat is some(total) { total <= most }
  }

  claim if min_price is some(low) and (max_price?.excl_vat else low.excl_vat) >= low.excl_vat {
    result.due.excl_vat >= low.excl_vat
  }

  // No total is a guess. Each is the sum or an amount from the tariff.
  claim result.due.excl_vat == sum.excl_vat
    or result.due.excl_vat == min_price?.excl_vat
    or result.due.excl_vat == max_price?.excl_vat
  claim if result.due.incl_vat is some(total) {
    total == sum.incl_vat or total == min_price?.incl_vat or total == max_price?.incl_vat
  }

  added_up = Totals { excl_vat: sum.excl_vat, incl_vat: sum.incl_vat }
  raised = limited(added_up, :floor, min_price)
  due = limited(raised, :ceiling, max_price)
  Settlement {
    before_min: if raised == added_up { none } else { added_up },
    before_max: if due == raised { none } else { raised },
    due,
  }
}

fn limited(totals: Totals, side: Side, price_limit: PriceLimit?) -> Totals {
  limit = price_limit else return totals
  excl_vat = bounded(totals.excl_vat, side, limit.excl_vat)
  incl_vat: Money? = match limit.incl_vat {
    some(bound) => totals.incl_vat.map(total => bounded(total, side, bound))
    none => if excl_vat == totals.excl_vat { totals.incl_vat } else { none }
  }

  Totals { excl_vat, incl_vat }
}

fn bounded(total: Money, side: Side, bound: Money) -> Money {
  match side {
    :floor => max(total, bound)
    :ceiling => min(total, bound)
  }
}

// These are the first totals that are shown.
pub spec fn Settlement.starts_from(self, excl_vat: Int, incl_vat: Int) -> Bool {
  first = @before_min else @before_max else @due
  first.excl_vat == excl_vat and first.incl_vat is some(total) and total == incl_vat
}

// The first totals that are shown are the sums, and each limit leads from one pair to the next.
pub spec fn is_settlement(
  settled: Settlement,
  excl_vat: Int,
  incl_vat: Int,
  min_price: PriceLimit?,
  max_price: PriceLimit?,
) -> Bool {
  raised = settled.before_max else settled.due
  added_up = settled.before_min else raised
  added_up.excl_vat == excl_vat
    and (added_up.incl_vat is some(total) and total == incl_vat)
    and follows_limit(added_up, raised, 1, min_price)
    and follows_limit(raised, settled.due, -1, max_price)
    and settled.before_min != raised
    and settled.before_max != settled.due
}

// The limit may only move a total up if `direction` is 1, or down if it's -1.
spec fn follows_limit(
  before: Totals,
  after: Totals,
  direction: Int,
  price_limit: PriceLimit?,
) -> Bool {
  limit = price_limit else return after == before
  moves_first = (limit.excl_vat - before.excl_vat) * direction > 0
  after.excl_vat == (if moves_first { limit.excl_vat } else { before.excl_vat })
    and match (before.incl_vat, limit.incl_vat) {
      (none, _) => after.incl_vat is none
      (some(total), none) => if moves_first {
        after.incl_vat is none
      } else {
        after.incl_vat == total
      }
      (some(total), some(bound)) => after.incl_vat is some(now)
        and now == if (bound - total) * direction > 0 { bound } else { total }
    }
}
