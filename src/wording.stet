// How the report writes numbers and names.

import decimal
import ./restrictions { amount_places }

pub fn amount(units: Int) -> Text { decimal.text(units, amount_places).without_trailing_zeros() }

pub fn duration(seconds: Int) -> Text {
  parts = [(seconds / 3600, "h"), (seconds / 60 % 60, "m"), (seconds % 60, "s")]
  shown = parts.filter(part => part.0 > 0).map(((count, unit)) => "{count}{unit}")
  if shown.is_empty() { "0s" } else { shown.join(" ") }
}

// People count elements from 1.
pub fn element(position: Size) -> Text { "element {position + 1}" }

expect [0, 1, 55_000, 100_000].map(units => amount(units)) == ["0", "0.0001", "5.5", "10"]
expect [0, 59, 3605, 91_800].map(seconds => duration(seconds)) == ["0s", "59s", "1h 5s", "25h 30m"]
