// Keeps a bill's totals within the tariff's min_price and max_price.

import ./money { Cost, Money }
import ./tariffs { PriceLimit }

// The second is none if the VAT is unknown.
pub data Totals { excl_vat: Money, incl_vat: Money? }

// The totals before a limit are given just if it changes one of them.
pub data Settlement { before_min: Totals?, before_max: Totals?, due: Totals }

type Side = floor | ceiling

pub fn settle(sum: Cost, min_price: PriceLimit?, max_price: PriceLimit?) -> Settlement {
  added_up = Totals { excl_vat: sum.excl_vat, incl_vat: sum.incl_vat }
  raised = limited(added_up, :floor, min_price)
  due = limited(raised, :ceiling, max_price)
  Settlement {
    before_min: if raised == added_up { none } else { added_up },
    before_max: if due == raised { none } else { raised },
    due,
  }
}

fn limited(totals: Totals, side: Side, price_limit: PriceLimit?) -> Totals {
  limit = price_limit else return totals
  excl_vat = bounded(totals.excl_vat, side, limit.excl_vat)
  incl_vat: Money? = match limit.incl_vat {
    some(bound) => totals.incl_vat.map(total => bounded(total, side, bound))
    none => if excl_vat == totals.excl_vat { totals.incl_vat } else { none }
  }

  Totals { excl_vat, incl_vat }
}

fn bounded(total: Money, side: Side, bound: Money) -> Money {
  match side {
    :floor => max(total, bound)
    :ceiling => min(total, bound)
  }
}
