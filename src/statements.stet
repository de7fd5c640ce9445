// The bill as it's shown: its lines in one list and its totals, at four decimals or in cents.

import decimal { Places }
import ./bills { Bill, Line }
import ./cents { Apportioned }
import ./money { Cost, Money }
import ./restrictions { amount_places }
import ./tariffs { Dimension }
import ./totals { Settlement, Totals }

pub data Row { dimension: Dimension, line: Line, is_for_step: Bool }

pub data Statement {
  rows: List<Row>,
  settlement: Settlement?,
  rounding: Money = 0,  // what the lines lack of the total with VAT, which only cents can cause
  places: Places,       // every amount is counted in this decimal place
}

pub fn of(bill: Bill) -> Statement {
  var rows = List<Row>()
  for section in bill.sections {
    dimension = section.dimension
    for line in section.lines { rows.push(Row { dimension, line, is_for_step: false }) }
    if section.step is some(line) { rows.push(Row { dimension, line, is_for_step: true }) }
  }

  Statement { rows, settlement: bill.settlement, places: amount_places }
}

// The statement has to be at four decimals.
pub fn in_cents(exact: Statement) -> Statement {
  costs = exact.rows.map(row => row.line.cost else Cost { excl_vat: 0, incl_vat: 0 })

  // An undecided bill has no total for its lines to meet.
  shown = if exact.settlement is none {
    Apportioned { costs: costs.map(cost => cents.nearest_cost(cost)), rounding: 0 }
  } else {
    cents.apportion(costs)
  }

  Statement {
    rows: List.filled_by(costs.size, at => with_cost(exact.rows[at], shown.costs[at])),
    settlement: exact.settlement.map(settled => Settlement {
      before_min: settled.before_min.map(amounts => totals_in_cents(amounts)),
      before_max: settled.before_max.map(amounts => totals_in_cents(amounts)),
      due: totals_in_cents(settled.due),
    }),
    rounding: shown.rounding,
    places: cents.places,
  }
}

// A line that has no cost gets none.
fn with_cost(row: Row, cost: Cost) -> Row {
  Row { ..row, line: Line { ..row.line, cost: row.line.cost.map(_ => cost) } }
}

fn totals_in_cents(amounts: Totals) -> Totals {
  Totals {
    excl_vat: cents.nearest(amounts.excl_vat),
    incl_vat: amounts.incl_vat.map(total => cents.nearest(total)),
  }
}
