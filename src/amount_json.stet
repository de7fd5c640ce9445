// Reads an amount, from a tariff or from a timeline.

import json { Node }
import ./amounts { Amount, amount_places, max_amount }

pub fn read_amount(node: Node) -> Amount { node.decimal(0, max_amount, amount_places) }

// Null counts as missing.
pub fn read_optional_amount(node: Node) -> Amount? {
  if node.has_value() { read_amount(node) } else { none }
}
