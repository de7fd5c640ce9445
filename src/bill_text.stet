// Lays out the bill, which --bill prints in place of the report.

import decimal { Places }
import ./bills { Bill, Line }
import ./calendars { Calendar }
import ./caveats
import ./layout
import ./rates { RatedTariff }
import ./sessions { Session }
import ./tariffs { Tariff }
import ./totals { Totals }
import ./wording

pub fn write(
  rated: RatedTariff,
  session: Session,
  is_brief: Bool,
  is_in_cents: Bool = false,
) -> Text {
  var text = layout.opening(Calendar(session), caveats.bill_warnings(rated, session))
  exact = bills.make(rated, session)
  bill = if is_in_cents { exact.in_cents() } else { exact }
  text.add(layout.titled("Bill", bill_lines(rated, bill)))
  if not is_brief { text.add(layout.titled("Notes", caveats.general)) }
  text
}

fn bill_lines(rated: RatedTariff, bill: Bill) -> List<Text> {
  places = bill.places
  var lines = bill.lines.map(line => line_text(rated, line, places))
  if bill.rounding != 0 {
    with_vat = decimal.text(bill.rounding, places)
    lines.push("Rounding: {decimal.text(0, places)} ({with_vat} with VAT)")
  }

  settled = bill.settlement else return lines + ["Total: undecided"]
  for (title, shown) in [
    ("Before min_price", settled.before_min),
    ("Before max_price", settled.before_max),
    ("Total", some(settled.due)),
  ] {
    if shown is some(amounts) {
      lines.push("{title}: {totals_text(rated.tariff, amounts, places)}")
    }
  }

  lines
}

fn line_text(rated: RatedTariff, line: Line, places: Places) -> Text {
  quantity = if line.dimension == :flat_fee { "" } else { "{quantity_text(line)} " }
  purpose = if line.is_for_step { "for step_size " } else { "" }
  "{line.dimension.title}: {quantity}{purpose}{charge_text(rated, line, places)}"
}

fn totals_text(tariff: Tariff, amounts: Totals, places: Places) -> Text {
  vat = if amounts.incl_vat is some(total) {
    "{decimal.text(total, places)} with VAT"
  } else {
    "VAT unknown"
  }

  "{decimal.text(amounts.excl_vat, places)} {wording.currency(tariff)} ({vat})"
}

fn quantity_text(line: Line) -> Text {
  quantity = line.share.quantity
  if line.dimension == :energy {
    "{wording.amount(quantity)} kWh"
  } else {
    wording.duration(quantity)
  }
}

fn charge_text(rated: RatedTariff, line: Line, places: Places) -> Text {
  element = match line.share.pricing {
    :priced(position) => position
    :undecided => return "undecided"
    :unpriced => return "unpriced"
  }

  (dimension, cost) = (line.dimension, line.cost)
  vat = match rated.rate_of(dimension, element).vat {
    some(rate) => "{decimal.text(cost.incl_vat, places)} with {rate.written}% VAT"
    none => "no VAT"
  }

  at = if dimension == :flat_fee { "" } else { "at " }
  "{at}{wording.price_from(rated.tariff, dimension, element)}: {decimal.text(cost.excl_vat, places)} ({vat})"
}
