// The bill as it's shown: its lines in one list and its totals, at four decimals or in cents.

import decimal { Places }
import ./bills { Bill, Line }
import ./cents { Apportioned }
import ./money { Cost, Money }
import ./restrictions { amount_places }
import ./tariffs { Dimension }
import ./totals { Settlement, Totals }

pub data Row { dimension: Dimension, line: Line, is_for_step: Bool }

pub data Statement {
  rows: List<Row>,
  settlement: Settlement?,
  rounding: Money = 0,  // what the lines lack of the total with VAT, which only cents can cause
  places: Places,       // every amount is counted in this decimal place
}

pub fn of(bill: Bill) -> Statement {
  proved require if bill.settlement is some(settled) {
    settled.starts_from(
      bill.sections.sum(section => section.excl_vat()),
      bill.sections.sum(section => section.incl_vat()),
    )
  }

  claim result.adds_up() and result.settlement == bill.settlement
  claim result.places == 4 and result.rounding == 0

  var rows = List<Row>()
  for done, section in bill.sections {
    invariant excl_vat_of(rows) == bill.sections[..done].sum(each => each.excl_vat())
    invariant incl_vat_of(rows) == bill.sections[..done].sum(each => each.incl_vat())

    dimension = section.dimension
    rows += section.lines.map(line => Row { dimension, line, is_for_step: false })
    if section.step is some(line) { rows.push(Row { dimension, line, is_for_step: true }) }
  }

  Statement { rows, settlement: bill.settlement, places: amount_places }
}

pub fn in_cents(exact: Statement) -> Statement {
  proved require exact.places == 4, exact.rounding == 0, exact.adds_up()
  claim result.places == 2 and result.adds_up()
  claim cents.is_left_over(result.rounding, excl_vat_of(exact.rows), incl_vat_of(exact.rows))
  claim result.rows.size == exact.rows.size
  claim every i, row in exact.rows { is_row_in_cents(result.rows[i], row) }
  claim if exact.settlement is none or cents.nearest_cents_add_up(exact.costs()) {
    result.rounding == 0
      and every i, row in exact.rows { cents.is_nearest_to(result.rows[i].cost(), row.cost()) }
  }

  claim are_totals_in_cents(result.settlement?.before_min, exact.settlement?.before_min)
  claim are_totals_in_cents(result.settlement?.before_max, exact.settlement?.before_max)
  claim are_totals_in_cents(result.settlement?.due, exact.settlement?.due)

  costs = exact.rows.map(row => row.line.cost else Cost { excl_vat: 0, incl_vat: 0 })

  // An undecided bill has no total for its lines to meet.
  shown = if exact.settlement is none {
    Apportioned { costs: costs.map(cost => cents.nearest_cost(cost)), rounding: 0 }
  } else {
    cents.apportion(costs)
  }

  rows = List.filled_by(costs.size, at => with_cost(exact.rows[at], shown.costs[at]))
  prove every i, row in rows { row.cost() == shown.costs[i] }
  prove exact.costs() == costs
  prove excl_vat_of(rows) == cents.excl_vat_of(shown.costs)
  prove incl_vat_of(rows) == cents.incl_vat_of(shown.costs)
  prove excl_vat_of(exact.rows) == cents.excl_vat_of(costs)
  prove incl_vat_of(exact.rows) == cents.incl_vat_of(costs)
  Statement {
    rows,
    settlement: exact.settlement.map(settled => Settlement {
      before_min: settled.before_min.map(amounts => totals_in_cents(amounts)),
      before_max: settled.before_max.map(amounts => totals_in_cents(amounts)),
      due: totals_in_cents(settled.due),
    }),
    rounding: shown.rounding,
    places: cents.places,
  }
}

// A line that has no cost gets none.
fn with_cost(row: Row, cost: Cost) -> Row {
  Row { ..row, line: Line { ..row.line, cost: row.line.cost.map(_ => cost) } }
}

fn totals_in_cents(amounts: Totals) -> Totals {
  Totals {
    excl_vat: cents.nearest(amounts.excl_vat),
    incl_vat: amounts.incl_vat.map(total => cents.nearest(total)),
  }
}

spec fn Row.cost(self) -> Cost { @line.cost else Cost { excl_vat: 0, incl_vat: 0 } }

spec fn Statement.costs(self) -> [Cost] { @rows.map(row => row.cost()) }

spec fn excl_vat_of(rows: [Row]) -> Int { rows.sum(row => row.line.cost?.excl_vat else 0) }

spec fn incl_vat_of(rows: [Row]) -> Int { rows.sum(row => row.line.cost?.incl_vat else 0) }

// Before any limit, the lines add up exactly to the totals.
pub spec fn Statement.adds_up(self) -> Bool {
  if @settlement is some(settled) {
    settled.starts_from(excl_vat_of(@rows), incl_vat_of(@rows) + @rounding)
  }
}

// Only the costs differ.
spec fn is_row_in_cents(shown: Row, exact: Row) -> Bool {
  shown.dimension == exact.dimension
    and shown.is_for_step == exact.is_for_step
    and shown.line.share == exact.line.share
    and (shown.line.cost is none) == (exact.line.cost is none)
    and cents.is_rounding_of(shown.cost(), exact.cost())
}

spec fn are_totals_in_cents(shown: Totals?, exact: Totals?) -> Bool {
  before = exact else return shown is none
  shown is some(after)
    and after.excl_vat == cents.nearest_cent(before.excl_vat)
    and match before.incl_vat {
      some(total) => after.incl_vat is some(rounded) and rounded == cents.nearest_cent(total)
      none => after.incl_vat is none
    }
}
