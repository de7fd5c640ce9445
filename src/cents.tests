import random

fn costs_of(pairs: [(Int, Int)]) -> List<Cost> {
  pairs.map(((excl_vat, incl_vat)) => Cost { excl_vat, incl_vat })
}

fn check(exact: [(Int, Int)], shown: [(Int, Int)], rounding: Int = 0) {
  // A refund is rounded just as a charge is.
  for sign in [1, -1] {
    expect apportion(costs_of(exact.map(((first, second)) => (sign * first, sign * second))))
      == Apportioned {
        costs: costs_of(shown.map(((first, second)) => (sign * first, sign * second))),
        rounding: sign * rounding,
      }
  }
}

test "the nearest cent has halves away from zero" {
  sign = each(1, -1)
  (amount, cents) =
    each((0, 0), (49, 0), (50, 1), (100, 1), (1249, 12), (1250, 13), (255_448, 2554))
  expect nearest(sign * amount) == sign * cents
}

test "costs get their nearest cents if those add up" {
  check([], [])
  check([(1250, 1513)], [(13, 15)])
  check([(9990, 10_539), (90_000, 90_000)], [(100, 105), (900, 900)])
}

test "the cost that's closest to half a cent gives way" {
  check([(1045, 2000), (1030, 2000), (2, 2)], [(11, 20), (10, 20), (0, 0)])
  check([(1000, 2070), (1000, 2055)], [(10, 21), (10, 20)])
}

test "of costs that tie, the last give way" {
  check([(50, 50), (50, 50), (50, 50), (50, 50)], [(1, 1), (1, 1), (0, 0), (0, 0)])
}

test "a cost without VAT moves in both totals or in neither" {
  // Only the first total needs another cent, and the second has no cost that could give one back.
  check([(1040, 1040), (1020, 1200)], [(10, 10), (11, 12)])

  // Here both need one.
  check([(1045, 1045), (1020, 1220)], [(11, 11), (10, 12)])
}

test "a column that adds up is left alone, though its costs are closer to half a cent" {
  check([(1045, 1045), (1020, 1260)], [(10, 10), (11, 13)])
}

test "a cost never ends up above itself with VAT" {
  check([(40, 48), (10_720, 12_971)], [(0, 0), (108, 130)])
}

test "a cent is left over if the totals are rounded apart, and no cost can follow them" {
  check([(-11_050, -11_050), (10_000, 12_100)], [(-111, -111), (100, 121)], rounding: 1)

  // These have the same totals, and the second line can follow them.
  check([(-11_049, -11_049), (9999, 12_099)], [(-110, -110), (99, 121)])
}

// Every way to round the costs up or down that leaves no line's VAT made up or turned round.
fn roundings(exact: [(Int, Int)]) -> List<List<(Int, Int)>> {
  (first, second) = exact.last() else return [[]]
  var found = List<List<(Int, Int)>>()
  for before in roundings(exact[..exact.size - 1]) {
    for excl_vat in first.floor_div(100)..=first.ceil_div(100) {
      for incl_vat in second.floor_div(100)..=second.ceil_div(100) {
        if incl_vat == excl_vat or (incl_vat - excl_vat).sign() == (second - first).sign() {
          found.push(before + [(excl_vat, incl_vat)])
        }
      }
    }
  }

  found
}

fn plain_nearest(amount: Int) -> Int { (amount.abs() + 50) / 100 * amount.sign() }

test "the rounding is the one that a search of them all prefers" {
  var rng = random.new(u64(each(0..4000)))

  // Coarse amounts make ties, whole cents and leftover cents common.
  grain = [1, 10, 50][rng.below(3)]
  exact = List.filled_by(rng.below(6), _ => {
    cost = rng.below(300) / grain * grain
    vat = if rng.below(3) == 0 { 0 } else { rng.below(200) / grain * grain }
    if rng.below(2) == 0 { (-cost, -cost - vat) } else { (cost, cost + vat) }
  })

  totals = (plain_nearest(exact.sum(pair => pair.0)), plain_nearest(exact.sum(pair => pair.1)))
  amounts = exact.flat_map(pair => [pair.0, pair.1])
  is_off = [
    exact.sum(pair => plain_nearest(pair.0)) != totals.0,
    exact.sum(pair => plain_nearest(pair.1)) != totals.1,
  ]
  order = List
    .filled_by(amounts.size, at => at)
    .sorted_by(at => (is_off[at % 2], (amounts[at] - 100 * plain_nearest(amounts[at])).abs()))
  best = roundings(exact).filter(shown => shown.sum(pair => pair.0) == totals.0).min_by(shown => {
    cents = shown.flat_map(pair => [pair.0, pair.1])
    (
      (totals.1 - shown.sum(pair => pair.1)).abs(),
      order.map(at => cents[at] != plain_nearest(amounts[at])),
    )
  }) else panic("one total can always be met")

  check(exact, best, rounding: totals.1 - best.sum(pair => pair.1))
}
