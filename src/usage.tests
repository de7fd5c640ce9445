import ./samples { element, evening, reading, timeline }
import ./session_json
import ./tariff_json

fn usage_of(dimension: Dimension, elements: [Text], session: Text = evening()) -> Usage {
  tariff = tariff_json.parse(samples.tariff(elements))
  measure(dimension, stretches.find(tariff, session_json.parse(session), dimension))
}

fn Usage.pairs(self) -> List<(Pricing, Int)> { @shares.map(each => (each.pricing, each.quantity)) }

test "stretches with one winner share a line, and lines are in order of first appearance" {
  found = usage_of(:energy, [
    element("ENERGY", "1", `"min_kwh": 2, "max_kwh": 3`),
    element("ENERGY", "2", `"min_kwh": 4, "max_kwh": 6, "max_current": 16`),
    element("ENERGY", "3", `"min_kwh": 9, "max_kwh": 10, "min_soc": 80`),
    element("ENERGY", "4", `"min_kwh": 1, "max_kwh": 12`),
  ])

  expect found.pairs()
    == [(:unpriced, 110_000), (:priced(3), 70_000), (:priced(0), 10_000), (:undecided, 30_000)]
  expect found.last_priced == 3
}

test "a stretch that isn't billed plays no part" {
  elements = [element("TIME", "1", `"start_time": "19:00"`), element("PARKING_TIME", "2")]
  expect usage_of(:charging_time, elements)
    == Usage { shares: [Share { pricing: :unpriced, quantity: 7200 }], last_priced: none }
  expect usage_of(:parking_time, elements).pairs() == [(:priced(1), 3600)]
}

test "nor does a stretch whose quantity is zero, even if it's undecided" {
  session = timeline([
    reading("2027-01-08 17:00", "0", "charging"),
    reading("2027-01-08 18:00", "10", "charging"),
    reading("2027-01-08 19:00", "10", "ended"),
  ])

  doubt = each("", `, "max_current": 16`)
  energy = [element("ENERGY", "9", `"start_time": "18:00"` + doubt), element("ENERGY", "1")]
  expect usage_of(:energy, energy, session)
    == Usage { shares: [Share { pricing: :priced(1), quantity: 100_000 }], last_priced: 1 }

  // This tier is over in less than a second.
  time = [element("TIME", "9", `"min_kwh": 5.001, "max_kwh": 5.002` + doubt)]
  expect usage_of(:charging_time, time, session)
    == Usage { shares: [Share { pricing: :unpriced, quantity: 7200 }], last_priced: none }
}

test "the flat fee is its first stretch that isn't unpriced, however short" {
  instant = `"min_kwh": 0.0001, "max_kwh": 0.0002`
  later = element("FLAT", "1", `"min_kwh": 5`)
  doubt = `, "min_soc": 80`
  expect usage_of(:flat_fee, [later, element("FLAT", "2", instant)]).pairs() == [(:priced(1), 1)]
  expect usage_of(:flat_fee, [later, element("FLAT", "2", instant + doubt)]).pairs()
    == [(:undecided, 1)]
  expect usage_of(:flat_fee, [element("FLAT", "2", `"min_kwh": 9` + doubt), later]).pairs()
    == [(:priced(1), 1)]
  expect usage_of(:flat_fee, [element("ENERGY", "1")]).pairs() == [(:unpriced, 1)]
}
