type Small = Int where 0 <= it <= 9

test "a set has just the currents that weren't removed" (removed: List<(Small, Small)>) {
  var set = Currents.all(), is_left = [true; 10]
  set.remove(Span { ..every_current, low: 10 })
  for (low, high) in removed {
    set.remove(Span { low, high })
    for current in low..=high { is_left[current] = false }
  }

  expect set.is_empty() == not is_left.has(true)
  for low in 0..10 {
    for high in 0..10 {
      expect set.overlaps(Span { low, high }) == any current in low..=high { is_left[current] }
    }
  }
}

test "no current is too high to be left" {
  var set = Currents.all()
  set.remove(Span { low: 0, high: Int.max_value() - 1 })
  expect not set.is_empty()
  set.remove(Span { ..every_current, low: Int.max_value() })
  expect set.is_empty()
}
