import ./reasons { Reason }

expect [0, 1, 55_000, 100_000].map(units => amount(units)) == ["0", "0.0001", "5.5", "10"]
expect [0, 59, 3605, 91_800].map(seconds => duration(seconds)) == ["0s", "59s", "1h 5s", "25h 30m"]

test "a restriction reads one way when it's met, and the other way when it isn't" {
  (restriction, met, unmet) = each(
    (
      Restriction.hours(81_000, 21_600),
      "the time is within 22:30-06:00",
      "the time is outside 22:30-06:00",
    ),
    (:hours(3600, 0), "the time is within 01:00-24:00", "the time is outside 01:00-24:00"),
    (:weekdays([:monday]), "the day is Monday", "the day isn't Monday"),
    (
      :weekdays([:friday, :saturday, :sunday]),
      "the day is Friday, Saturday or Sunday",
      "the day isn't Friday, Saturday or Sunday",
    ),
    (:at_least(:date, 1), "the date is on or after 1970-01-02", "the date is before 1970-01-02"),
    (
      :below(:energy, 55_000),
      "the energy used is under 5.5 kWh",
      "the energy used is at least 5.5 kWh",
    ),
    (
      :at_least(:duration, 5400),
      "the session has lasted at least 1h 30m",
      "the session has lasted under 1h 30m",
    ),
    (:below(:power, 110_000), "the power is under 11 kW", "the power is at least 11 kW"),
    (:at_least(:current, 320_000), "the current is at least 32 A", "the current is under 32 A"),
  )

  expect (clause(restriction, :met), clause(restriction, :unmet)) == (met, unmet)
}

test "a limit is said with all of its digits" {
  (quantity, limit, expected) = each(
    (Quantity.energy, 12_345_678, "the energy used is under 1234.5678 kWh"),
    (:power, 3_500_001, "the power is under 350.0001 kW"),
    (:current, 5_009_999, "the current is under 500.9999 A"),
    (:duration, 3_603_599, "the session has lasted under 1000h 59m 59s"),
  )

  expect clause(:below(quantity, limit), :met) == expected
  expect clause(:at_least(quantity, limit), :unmet) == expected
}

expect clause(:weekdays(copy restrictions.Weekday.all[..]), :met)
  == "the day is Monday, Tuesday, Wednesday, Thursday, Friday, Saturday or Sunday"

fn said(take reason: Reason) -> Text { finding(Finding { position: 1, reason }) }

test "each kind of reason is worded" {
  sunday = Restriction.weekdays([:sunday])
  slow = Restriction.below(:current, 160_000)
  expect said(:ruled_out([sunday, :reservation]))
    == "element 2 doesn't apply: the day isn't Sunday, and it prices a reservation"
  expect said(:ruled_out_in_turn([sunday, slow]))
    == "element 2 doesn't apply: at each moment, either the day isn't Sunday, or the current is at least 16 A"
  expect said(:cannot_win) == "element 2 can't win at any current"
  expect said(:applies([])) == "element 2 applies: it has no restrictions"
  expect said(:applies([sunday, slow]))
    == "element 2 applies: the day is Sunday, and the current is under 16 A"
  expect said(:may_apply([sunday], [slow]))
    == "element 2 may apply: the day is Sunday, but the timeline doesn't give the current that max_current needs"
  expect said(:may_apply([], [:unsupported("min\nsoc")]))
    == "element 2 may apply, but its restriction \"min\u{FFFD}soc\" isn't supported"
  expect said(:applies_otherwise([])) == "element 2 applies otherwise: it has no restrictions"
  expect said(:applies_otherwise([sunday])) == "element 2 applies otherwise: the day is Sunday"
  expect said(:outranked)
    == "element 2 matches for some or all of this stretch, but comes later in the list"
}

test "a long list of restrictions is said in full" {
  limits = List.filled_by(14, i => Restriction.below(:duration, i + 1))
  phrases = List.filled_by(14, i => "the session has lasted at least {i + 1}s")
  expect said(:ruled_out_in_turn(limits))
    == "element 2 doesn't apply: at each moment, either {phrases.join(", or ")}"
}
