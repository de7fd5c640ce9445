// What only a bill needs of a tariff: exact prices, VAT, steps and the limits on the total.

import ./amounts { Amount }
import ./money { Price, Vat }
import ./tariffs { Dimension, Tariff, UnknownFields }

pub const max_step_size = 100_000_000_000

// In Wh or seconds. A step of 0 rounds nothing.
pub type StepSize = Int where 0 <= it <= max_step_size

pub data Rate { price: Price, vat: Vat?, step_size: StepSize }

// In ten-thousandths of the currency.
pub data PriceLimit { excl_vat: Amount, incl_vat: Amount?, unknown_fields: UnknownFields = [] }

// A tariff that has been read for a bill. A report only gets the plain Tariff, since it has to
// accept one whose rates or limits are bad.
pub data RatedTariff {
  tariff: Tariff,
  rates: List<List<Rate>>,  // for each element, those of its components
  min_price: PriceLimit?,
  max_price: PriceLimit?,
}
  where rates.size == tariff.elements.size,
    every i, element in tariff.elements { rates[i].size == element.components.size }

pub fn RatedTariff.rate_of(self, dimension: Dimension, winner: Size) -> read Rate {
  @rates[winner][@tariff.find_winning_component(dimension, winner)]
}
