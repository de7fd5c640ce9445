const idle = Facts { clock: 0, duration: 0, energy: 0, power: 0, current: none }

fn at(local_time: Str) -> Facts {
  moment = time.parse("{local_time}Z") else panic("the test has a bad time")
  Facts { ..idle, clock: moment.seconds() }
}

fn hours(start: Int, end: Int) -> Restriction { :hours(start * 3600, end * 3600) }

test "hours include their start and not their end" {
  expect hours(9, 18).verdict(at("2027-01-08T08:59:59")) == :unmet
  expect hours(9, 18).verdict(at("2027-01-08T09:00:00")) == :met
  expect hours(9, 18).verdict(at("2027-01-08T17:59:59")) == :met
  expect hours(9, 18).verdict(at("2027-01-08T18:00:00")) == :unmet
}

test "hours wrap past midnight" {
  expect hours(22, 6).verdict(at("2027-01-08T21:59:59")) == :unmet
  expect hours(22, 6).verdict(at("2027-01-08T22:00:00")) == :met
  expect hours(22, 6).verdict(at("2027-01-09T05:59:59")) == :met
  expect hours(22, 6).verdict(at("2027-01-09T06:00:00")) == :unmet
}

test "an end of 00:00 is the end of the day" {
  expect hours(22, 0).verdict(at("2027-01-08T23:59:59")) == :met
  expect hours(22, 0).verdict(at("2027-01-09T00:00:00")) == :unmet
  expect hours(0, 0).verdict(at("2027-01-09T00:00:00")) == :met
}

test "other hours that end when they start are empty" {
  expect hours(10, 10).verdict(at("2027-01-08T{each("09", "10", "11")}:00:00")) == :unmet
}

test "the day and the weekday agree with the calendar" (date: time.Date, second: SecondOfDay) {
  facts = Facts { ..idle, clock: date.start_of_day().seconds() + second }
  expect facts.value(:date) == date.day_number()
  for day in Weekday.all {
    is_met = Restriction.weekdays([day]).verdict(facts) == :met
    expect is_met == (Int(day) + 1 == date.weekday())
  }
}

test "a lower limit includes its value, and an upper limit doesn't" {
  facts = Facts { clock: seconds_per_day, duration: 2, energy: 3, power: 4, current: 5 }
  (quantity, value) =
    each((Quantity.date, 1), (:duration, 2), (:energy, 3), (:power, 4), (:current, 5))
  expect Restriction.at_least(quantity, value).verdict(facts) == :met
  expect Restriction.at_least(quantity, value + 1).verdict(facts) == :unmet
  expect Restriction.below(quantity, value).verdict(facts) == :unmet
  expect Restriction.below(quantity, value + 1).verdict(facts) == :met
}

test "what can't be tested is unknown" {
  expect Restriction.at_least(:current, 1).verdict(idle) == :unknown
  expect Restriction.below(:current, 1).verdict(idle) == :unknown
  expect Restriction.unsupported("min_soc").verdict(idle) == :unknown
}

expect Restriction.reservation.verdict(idle) == :unmet
