// Compares the printed warnings with the model's, and checks that a misleading bill has one.
import ./model
import ./printed { bill_of, report_of, warnings_in }
import ./samples { element }

test "the printed warnings are just those of the model, in its order" {
  case = model.Case.drawn_with_limits(u64(each(0..model.drawn_cases)))
  report = report_of(case.tariff(), case.timeline())
  expect warnings_in(report) == case.warnings(is_for_bill: false)
  expect warnings_in(bill_of(case.tariff(), case.timeline())) == case.warnings(is_for_bill: true)
}

test "if a coarse meter changes the bill of a steady hour, there's a warning that kw takes away" {
  kw = each(1..=40)
  seconds_apart = each(10, 30, 60)
  limit = each(`"max_power": 22`, `"min_power": 11`, `"min_power": 3.7, "max_power": 7.4`)
  tariff = samples.tariff([element("ENERGY", "0.30", limit), element("ENERGY", "0.60")])
  by_averages = bill_of(tariff, samples.steady_hour(kw, seconds_apart))
  real = bill_of(tariff, samples.steady_hour(kw, seconds_apart, ", \"kw\": {kw}"))
  expect warnings_in(real).is_empty()
  if warnings_in(by_averages).is_empty() { expect by_averages == real }
}

test "if a bill depends on the power or the current while parking, there's a warning" {
  case = model.Case.drawn_with_limits(u64(each(0..model.drawn_cases)))
  steps = case.steps.map(step => {
    if step.charge is none { model.Step { ..step, kw: 12, amps: 12 } } else { step }
  })

  bill = bill_of(case.tariff(), case.timeline())
  if not warnings_in(bill).any(warning => warning.contains("while parking")) {
    expect bill == bill_of(case.tariff(), model.Case { ..case, steps }.timeline())
  }
}
