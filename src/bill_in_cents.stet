// Rounds a bill's costs and totals to cents.
part of bills

pub fn Bill.in_cents(self) -> Bill {
  proved require @places == 4, @rounding == 0, @adds_up()
  claim result.places == 2 and result.adds_up()
  claim cents.is_left_over(result.rounding, excl_vat_of(@costs()), incl_vat_of(@costs()))
  claim result.lines.size == @lines.size
  claim every i, line in @lines { is_line_in_cents(result.lines[i], line) }
  claim if @settlement is none or cents.nearest_cents_add_up(@costs()) {
    result.rounding == 0
      and every i, line in @lines { cents.is_nearest_to(result.lines[i].cost, line.cost) }
  }

  claim are_totals_in_cents(result.settlement?.before_min, @settlement?.before_min)
  claim are_totals_in_cents(result.settlement?.before_max, @settlement?.before_max)
  claim are_totals_in_cents(result.settlement?.due, @settlement?.due)

  costs = @lines.map(line => line.cost)

  // An undecided bill has no total for its lines to meet.
  shown = if @settlement is none {
    Apportioned { costs: costs.map(cost => cents.nearest_cost(cost)), rounding: 0 }
  } else {
    cents.apportion(costs)
  }

  Bill {
    lines: List.filled_by(costs.size, at => Line { ..@lines[at], cost: shown.costs[at] }),
    settlement: @settlement.map(settled => Settlement {
      before_min: settled.before_min.map(amounts => totals_in_cents(amounts)),
      before_max: settled.before_max.map(amounts => totals_in_cents(amounts)),
      due: totals_in_cents(settled.due),
    }),
    rounding: shown.rounding,
    places: cents.places,
  }
}

fn totals_in_cents(amounts: Totals) -> Totals {
  Totals {
    excl_vat: cents.nearest(amounts.excl_vat),
    incl_vat: amounts.incl_vat.map(total => cents.nearest(total)),
  }
}

// Only the costs differ.
spec fn is_line_in_cents(shown: Line, exact: Line) -> Bool {
  shown == Line { ..exact, cost: shown.cost } and cents.is_rounding_of(shown.cost, exact.cost)
}

spec fn are_totals_in_cents(shown: Totals?, exact: Totals?) -> Bool {
  before = exact else return shown is none
  shown is some(after)
    and after.excl_vat == cents.nearest_cent(before.excl_vat)
    and match before.incl_vat {
      some(total) => after.incl_vat is some(rounded) and rounded == cents.nearest_cent(total)
      none => after.incl_vat is none
    }
}
