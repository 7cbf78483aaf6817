test "a drag's line joins its ends with no gap, and stays within half a block of straight" {
  from = Place { column: 7, row: 1 }
  to = Place { column: each(0..15), row: each(-5..=12) }
  (across, up) = (Int(to.column) - from.column, to.row - from.row)
  steps = max(across.abs(), up.abs())
  places = line(from, to)
  expect places.first() == from and places.last() == to and Set.of(places).size == steps + 1
  for at in 1..places.size {
    (place, before) = (places[at], places[at - 1])
    expect (Int(place.column) - before.column).abs() <= 1 and (place.row - before.row).abs() <= 1
    aside = (Int(place.column) - from.column) * up - (place.row - from.row) * across
    expect 2 * aside.abs() <= steps
  }
}
