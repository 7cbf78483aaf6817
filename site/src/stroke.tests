test "a drag's line joins its ends with no gap, and stays within half a block of straight" {
  from = Square { column: 7, row: 1 }
  to = Square { column: each(-3..18), row: each(-5..=12) }
  (across, up) = (to.column - from.column, to.row - from.row)
  steps = max(across.abs(), up.abs())
  squares = line(from, to)
  expect squares.first() == from and squares.last() == to and Set.of(squares).size == steps + 1
  for at in 1..squares.size {
    (square, before) = (squares[at], squares[at - 1])
    expect (square.column - before.column).abs() <= 1 and (square.row - before.row).abs() <= 1
    aside = (square.column - from.column) * up - (square.row - from.row) * across
    expect 2 * aside.abs() <= steps
  }
}
