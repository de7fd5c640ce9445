// One unit of the currency, as a price.
const one: i128 = 100_000_000_000_000_000_000

fn percent(whole: Int) -> Vat { Vat { percent: whole * 10_000, written: "{whole}" } }

test "a cost is rounded to four decimals, with halves away from zero" {
  sign = each(1, -1)
  half = one / 20_000
  expect cost(1, 1, sign * half, none).excl_vat == sign
  expect cost(1, 1, sign * (half - 1), none).excl_vat == 0
  expect cost(5, 1, sign * half, none).excl_vat == sign * 3
  expect cost(52 * 60, 3600, sign * one, none).excl_vat == sign * 8667
}

test "a price isn't rounded before it's multiplied" {
  expect cost(5_000_000_000_000_000, 1, 1, none).excl_vat == 1
}

test "VAT is added to the rounded cost" {
  sign = each(1, -1)
  expect cost(11_000, 10_000, sign * one * 27 / 100, percent(21))
    == Cost { excl_vat: sign * 2970, incl_vat: sign * 3594 }

  // The exact cost is 0.00005, which with its VAT would round to 0.0001.
  expect cost(1, 1, sign * one / 20_000, percent(50)) == Cost { excl_vat: sign, incl_vat: sign * 2 }
}

test "without VAT, both costs are the same" {
  expect cost(480, 3600, 2 * one, none) == Cost { excl_vat: 2667, incl_vat: 2667 }
}

test "the most energy at the highest price and VAT is exact" {
  sign = each(1, -1)
  excl_vat = sign * one * 1_000_000
  expect cost(amounts.max_amount, 10_000, sign * max_unit_price, percent(100_000_000_000))
    == Cost { excl_vat, incl_vat: excl_vat * 1_000_000_001 }
}
