// The bill as it's shown: its lines in one list, and its totals.

import decimal { Places }
import ./bills { Bill, Line }
import ./restrictions { amount_places }
import ./tariffs { Dimension }
import ./totals { Settlement }

pub data Row { dimension: Dimension, line: Line, is_for_step: Bool }

pub data Statement {
  rows: List<Row>,
  settlement: Settlement?,
  places: Places,  // every amount is counted in this decimal place
}

pub fn of(bill: Bill) -> Statement {
  var rows = List<Row>()
  for section in bill.sections {
    dimension = section.dimension
    for line in section.lines { rows.push(Row { dimension, line, is_for_step: false }) }
    if section.step is some(line) { rows.push(Row { dimension, line, is_for_step: true }) }
  }

  Statement { rows, settlement: bill.settlement, places: amount_places }
}
