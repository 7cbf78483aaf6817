fn core(floor: Int, ages: [Int?]) -> Core {
  Core { column: 0, floor, samples: ages.map(age => Sample { age }) }
}

test "a puzzle is refused if its cores lie, are from another island or leave an age open" {
  expect Puzzle.of([0], [2, 1], [core(0, [none, 1, none])], 0) is not none
  expect Puzzle.of([0], [2, 1], [core(0, [none, 2, none])], 0) is none
  expect Puzzle.of([1], [2, 1], [core(0, [none, 1, none])], 0) is none
  expect Puzzle.of([0], [2, 1], [core(0, [1, none, none])], 0) is none
}

test "a puzzle is refused if a second core in one column has a clue that couldn't be shown" {
  expect Puzzle.of([0], [2, 1], [core(0, [none, none, none]), core(0, [none, 1, none])], 0) is none
}

test "a puzzle is refused if it takes more looking ahead than it says" {
  cores = [core(0, [none, none, none, 2, 3])]
  expect Puzzle.of([0], [2, 2, 1], cores, 0) is none
  expect Puzzle.of([0], [2, 2, 1], cores, 2)?.lookahead == 2
}
