import ./model
import ./samples { element, evening, reading, timeline }
import ./session_json
import ./tariff_json

// The minute at which each stretch ends, and its outcome.
fn ends(elements: [Text], session: Text, dimension: Dimension = :energy) -> List<(Int, Outcome)> {
  found = find(tariff_json.parse(samples.tariff(elements)), session_json.parse(session), dimension)
  found.map(stretch => (stretch.end().second / 60, stretch.outcome))
}

test "a stretch breaks between readings, at a time of day or an amount of energy" {
  elements = [
    element("ENERGY", "0.10", `"max_kwh": 5.5`),
    element("ENERGY", "0.45", `"end_time": "18:00"`),
    element("ENERGY", "0.30", `"max_duration": 9000`),
  ]

  expect ends(elements, evening())
    == [(30, :priced(0)), (60, :priced(1)), (120, :priced(2)), (150, :priced(2)), (180, :unpriced)]
}

test "a stretch doesn't break for another dimension, or for an element that loses" {
  elements = [
    element("TIME", "1", `"end_time": "18:00"`),
    element("ENERGY", "0.30"),
    element("ENERGY", "0.10", `"min_kwh": 5`),
  ]

  expect ends(elements, evening()) == [(120, :priced(1)), (180, :priced(1))]
  expect ends(elements, evening(), :charging_time)
    == [(60, :priced(0)), (120, :unpriced), (180, :unpriced)]
}

test "a stretch runs on through readings and midnight" {
  session = timeline([
    reading("2027-01-08 21:00", "0", "charging"),
    reading("2027-01-08 23:00", "9", "charging"),
    reading("2027-01-09 07:00", "50", "ended"),
  ])

  night = `"start_time": "22:00", "end_time": "06:00"`
  expect ends([element("ENERGY", "0.2", night)], session)
    == [(60, :unpriced), (540, :priced(0)), (600, :unpriced)]

  // Each restriction is tested by itself, so Friday's night ends at midnight.
  expect ends([element("ENERGY", "0.2", night + `, "day_of_week": ["FRIDAY"]`)], session)
    == [(60, :unpriced), (180, :priced(0)), (600, :unpriced)]
}

test "hours that the clock repeats match twice, and hours that it skips never do" {
  elements = [element("ENERGY", "0.2", `"start_time": "02:15", "end_time": "02:45"`)]
  autumn = timeline([
    reading("2027-10-31 01:00", "0", "charging"),
    reading("2027-10-31 04:00", "9", "ended"),
  ])
  expect ends(elements, autumn)
    == [(75, :unpriced), (105, :priced(0)), (135, :unpriced), (165, :priced(0)), (240, :unpriced)]

  spring = timeline([
    reading("2027-03-28 01:00", "0", "charging"),
    reading("2027-03-28 04:00", "9", "ended"),
  ])
  expect ends(elements, spring) == [(120, :unpriced)]
}

test "an average power that's just under a limit doesn't reach it" {
  elements = [
    element("ENERGY", "0.6", `"min_power": 11`),
    element("ENERGY", "0.3", `"max_power": 11`),
  ]

  // The first three hours average 10.99997 kW, and the next three 11 kW.
  session = timeline([
    reading("2027-01-08 12:00", "0", "charging"),
    reading("2027-01-08 15:00", "32.9999", "charging"),
    reading("2027-01-08 18:00", "65.9999", "ended"),
  ])

  expect ends(elements, session) == [(180, :priced(1)), (360, :priced(0))]
}

fn as_choices(outcome: Outcome) -> List<model.Choice> {
  match outcome {
    :priced(position) => [:from(position)]
    :undecided(doubtful, fallback) => {
      last: List<model.Choice> = match fallback {
        :element(position) => [:from(position)]
        :unpriced => [:unpriced]
        :not_needed => []
      }

      doubtful.map(position => model.Choice.if_it_applies(position)) + last
    }
    :unpriced => [:unpriced]
  }
}

fn compare_with_model(case: model.Case, kind: model.Kind) {
  dimension = Dimension.all.first_where(each => each.ocpi_name == kind.name.upper_ascii())
    else panic("each kind is a dimension")
  found = find(tariff_json.parse(case.tariff()), session_json.parse(case.timeline()), dimension)

  expect found[0].start() == Point { second: 0, energy: 0 }
  expect found[found.size - 1].end().second == case.seconds()
  for i in 1..found.size { expect found[i - 1].end() == found[i].start() }

  // Look every seven minutes, and on each side of each break.
  var seconds = List<Int>()
  for second in 0..case.seconds() by 420 { seconds.push(second) }
  for stretch in found {
    end = stretch.end().second
    seconds.extend([end - 1, end, end + 1].filter(second => 0 <= second < case.seconds()))
  }

  for at in case.instants(seconds) {
    stretch = found.last_where(
      each => (each.start().second, each.start().energy) <= (at.second, at.energy())
    ) else panic("the first stretch starts at 0")
    expect as_choices(stretch.outcome) == case.choices(kind, at)

    activity: Activity = if at.step.charge is none { :parking } else { :charging }
    expect if kind == :flat { stretch.activity is none } else { stretch.activity == activity }
  }
}

test "the stretches agree with a model that looks at one moment at a time" (
  case: model.Case,
  kind: model.Kind,
) {
  compare_with_model(case, kind)
}

test "long nights agree with the model too" {
  compare_with_model(model.Case.drawn(u64(each(0..model.drawn_cases))), each(model.Kind.all))
}
