// The lines of the report's Bill section.
part of report

fn bill_lines(tariff: Tariff, bill: Bill) -> List<Text> {
  var lines = List<Text>()
  for section in bill.sections {
    dimension = section.dimension
    for line in section.lines {
      quantity = if dimension == :flat_fee { "" } else { "{quantity_text(dimension, line)} " }
      lines.push("{dimension.title}: {quantity}{charge_text(tariff, dimension, line)}")
    }

    if section.step is some(line) {
      quantity = quantity_text(dimension, line)
      lines.push(
        "{dimension.title}: {quantity} for step_size {charge_text(tariff, dimension, line)}"
      )
    }
  }

  total = bill.total else return lines + ["Total: undecided"]
  lines.push(
    "Total: {wording.money(total.excl_vat)} {currency(tariff)} ({wording.money(total.incl_vat)} with VAT)"
  )
  lines
}

fn quantity_text(dimension: Dimension, line: Line) -> Text {
  quantity = line.share.quantity
  if dimension == :energy { "{wording.amount(quantity)} kWh" } else { wording.duration(quantity) }
}

fn charge_text(tariff: Tariff, dimension: Dimension, line: Line) -> Text {
  element = match line.share.pricing {
    :priced(position) => position
    :undecided => return "undecided"
    :unpriced => return "unpriced"
  }

  cost = line.cost else panic("a priced line has a cost")
  vat = match bills.rate_of(tariff, dimension, element).vat {
    some(rate) => "{wording.money(cost.incl_vat)} with {rate.written}% VAT"
    none => "no VAT"
  }

  at = if dimension == :flat_fee { "" } else { "at " }
  "{at}{price_from(tariff, dimension, element)}: {wording.money(cost.excl_vat)} ({vat})"
}
