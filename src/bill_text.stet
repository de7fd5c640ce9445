// The lines of the report's Bill section.
part of report

fn bill_lines(rated: RatedTariff, bill: Bill) -> List<Text> {
  places = bill.places
  var lines = bill.lines.map(line => line_text(rated, line, places))
  if bill.rounding != 0 {
    with_vat = decimal.text(bill.rounding, places)
    lines.push("Rounding: {decimal.text(0, places)} ({with_vat} with VAT)")
  }

  settled = bill.settlement else return lines + ["Total: undecided"]
  for (title, shown) in [
    ("Before min_price", settled.before_min),
    ("Before max_price", settled.before_max),
    ("Total", some(settled.due)),
  ] {
    if shown is some(amounts) {
      lines.push("{title}: {totals_text(rated.tariff, amounts, places)}")
    }
  }

  lines
}

fn line_text(rated: RatedTariff, line: Line, places: Places) -> Text {
  quantity = if line.dimension == :flat_fee { "" } else { "{quantity_text(line)} " }
  purpose = if line.is_for_step { "for step_size " } else { "" }
  "{line.dimension.title}: {quantity}{purpose}{charge_text(rated, line, places)}"
}

fn totals_text(tariff: Tariff, amounts: Totals, places: Places) -> Text {
  vat = if amounts.incl_vat is some(total) {
    "{decimal.text(total, places)} with VAT"
  } else {
    "VAT unknown"
  }

  "{decimal.text(amounts.excl_vat, places)} {currency(tariff)} ({vat})"
}

fn quantity_text(line: Line) -> Text {
  quantity = line.share.quantity
  if line.dimension == :energy {
    "{wording.amount(quantity)} kWh"
  } else {
    wording.duration(quantity)
  }
}

fn charge_text(rated: RatedTariff, line: Line, places: Places) -> Text {
  element = match line.share.pricing {
    :priced(position) => position
    :undecided => return "undecided"
    :unpriced => return "unpriced"
  }

  (dimension, cost) = (line.dimension, line.cost)
  vat = match rated.rate_of(dimension, element).vat {
    some(rate) => "{decimal.text(cost.incl_vat, places)} with {rate.written}% VAT"
    none => "no VAT"
  }

  at = if dimension == :flat_fee { "" } else { "at " }
  "{at}{price_from(rated.tariff, dimension, element)}: {decimal.text(cost.excl_vat, places)} ({vat})"
}
