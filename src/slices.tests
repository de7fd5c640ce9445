import ./amounts { Amount, max_amount }
import ./restrictions { Restriction }
import ./sessions { Elapsed, Interval }
import ./tariffs { Element }

// A leg that begins at 23:00.
fn leg(seconds: Elapsed, energy: Amount) -> Leg {
  from = Point { second: 0, energy: 0 }
  to = Point { second: seconds, energy }
  interval = Interval { from, to, activity: :charging, power: 0, current: none }
  Leg { interval, start: 0, end: seconds, clock_origin: 23 * 3600 }
}

// The second and the energy at which each slice ends.
fn ends(leg: Leg, take restrictions: List<Restriction>) -> List<(Int, Int)> {
  tariff = Tariff { currency: "EUR", elements: [Element { components: [], restrictions }] }
  cut(tariff, leg).map(slice => (Int(slice.end().second), Int(slice.end().energy)))
}

test "a leg is cut where a restriction changes" {
  two_hours = leg(7200, 720)
  expect ends(two_hours, []) == [(7200, 720)]
  expect ends(two_hours, [:hours(23 * 3600 + 600, 600)]) == [(600, 60), (4200, 420), (7200, 720)]
  expect ends(two_hours, [each(:weekdays([:friday]), :below(:date, 1))])
    == [(3600, 360), (7200, 720)]
  expect ends(two_hours, [:below(:duration, 15), :at_least(:energy, 100)])
    == [(15, 1), (1000, 100), (7200, 720)]
}

test "a limit at either end of a leg makes no empty slice" {
  limit: Restriction = each(:below(:energy, 0), :below(:energy, 720), :below(:duration, 7200))
  expect ends(leg(7200, 720), [limit]) == [(7200, 720)]
}

test "two limits within one second each get a cut" {
  expect ends(leg(10, 1000), [:below(:energy, 510), :below(:energy, 520)])
    == [(5, 510), (5, 520), (10, 1000)]
}

test "the longest and largest leg is cut exactly" {
  expect ends(leg(1 << 40, max_amount), [:below(:energy, max_amount / 2)])
    == [(1 << 39, max_amount / 2), (1 << 40, max_amount)]
}
