// The lines of the report's Bill section.
part of report

fn bill_lines(tariff: Tariff, bill: Bill) -> List<Text> {
  var lines = List<Text>()
  for section in bill.sections {
    dimension = section.dimension
    for line in section.lines {
      quantity = if dimension == :flat_fee { "" } else { "{quantity_text(dimension, line)} " }
      lines.push("{dimension.title}: {quantity}{charge_text(tariff, dimension, line)}")
    }

    if section.step is some(line) {
      quantity = quantity_text(dimension, line)
      lines.push(
        "{dimension.title}: {quantity} for step_size {charge_text(tariff, dimension, line)}"
      )
    }
  }

  settled = bill.settlement else return lines + ["Total: undecided"]
  for (title, shown) in [
    ("Before min_price", settled.before_min),
    ("Before max_price", settled.before_max),
    ("Total", some(settled.due)),
  ] {
    if shown is some(amounts) { lines.push("{title}: {totals_text(tariff, amounts)}") }
  }

  lines
}

fn totals_text(tariff: Tariff, amounts: Totals) -> Text {
  vat = if amounts.incl_vat is some(total) {
    "{wording.money(total)} with VAT"
  } else {
    "VAT unknown"
  }

  "{wording.money(amounts.excl_vat)} {currency(tariff)} ({vat})"
}

fn quantity_text(dimension: Dimension, line: Line) -> Text {
  quantity = line.share.quantity
  if dimension == :energy { "{wording.amount(quantity)} kWh" } else { wording.duration(quantity) }
}

fn charge_text(tariff: Tariff, dimension: Dimension, line: Line) -> Text {
  element = match line.share.pricing {
    :priced(position) => position
    :undecided => return "undecided"
    :unpriced => return "unpriced"
  }

  cost = line.cost else panic("a priced line has a cost")
  vat = match bills.rate_of(tariff, dimension, element).vat {
    some(rate) => "{wording.money(cost.incl_vat)} with {rate.written}% VAT"
    none => "no VAT"
  }

  at = if dimension == :flat_fee { "" } else { "at " }
  "{at}{price_from(tariff, dimension, element)}: {wording.money(cost.excl_vat)} ({vat})"
}
