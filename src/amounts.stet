// OCPI's numbers have four decimal places. So kWh, kW, amperes, VAT percentages and the limits on a
// total are all counted in ten-thousandths.

pub const amount_places = 4

// This is 100 billion. It only keeps the arithmetic in range.
pub const max_amount = 1_000_000_000_000_000

pub type Amount = Int where 0 <= it <= max_amount
