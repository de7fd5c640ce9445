// Compares the printed bill with the bill's model, on drawn tariffs and sessions.
import ./bill_model { Shown, Terms }
import ./model
import ./printed { bill_of, bill_section, energies_in, read_section, report_of }

test "the bill is the one that the model works out from the printed report" {
  seed = u64(each(0..model.drawn_cases))
  case = model.Case.drawn(seed)
  terms = Terms.drawn(seed, case)
  report = report_of(terms.tariff(case), case.timeline())
  shown = model.Kind.all.flat_map(kind => read_section(report, kind.title).map(stretch => {
    (first, last) = energies_in(stretch.heading)
    Shown {
      kind,
      seconds: stretch.end - stretch.start,
      energy: last - first,
      price_line: stretch.lines[0],
    }
  }))

  bill = bill_of(terms.tariff(case), case.timeline())
  expect bill.cut_text("\nBill\n").1 == terms.bill(case, shown).map(line => "  {line}\n").join("")
}

test "the bill in cents agrees with the one at four decimals, and adds up" {
  seed = u64(each(0..model.drawn_cases))
  case = model.Case.drawn(seed)
  tariff = Terms.drawn(seed, case).tariff(case)
  exact = bill_of(tariff, case.timeline())
  in_cents = bill_of(tariff, case.timeline(), is_in_cents: true)
  expect in_cents.cut_text("\nBill\n").0 == exact.cut_text("\nBill\n").0
  bill_model.check_cents(bill_section(exact), bill_section(in_cents))
}
