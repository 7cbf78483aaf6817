fn coral(age: Int) -> Block { Block { age, material: :coral } }
fn sand(age: Int) -> Block { Block { age, material: :sand } }

test "coral keeps up with an island that sinks slowly" {
  expect rock(0, [2, 1, 2]) == [coral(1), coral(1), coral(2), coral(3), coral(3)]
}

test "land gains nothing until it's under water" {
  expect rock(3, [2, 1]) == []
  expect rock(3, [2, 1, 1]) == [coral(3)]
}

test "deep water gains one block of sand, however far the island sinks" {
  expect rock(-5, [0, 3, 1]) == [sand(1), sand(2), sand(3)]
}

test "a reef at the surface gains nothing in an age with no sinking" {
  expect rock(0, [1, 0, 1]) == [coral(1), coral(3)]
}

test "a fall of three drowns a reef, and only a pause lets it come back" {
  expect rock(0, [1, 3, 1]) == [coral(1), sand(2), sand(3)]
  expect rock(0, [1, 3, 0]) == [coral(1), sand(2), coral(3), coral(3)]
}

test "with no ages there's only the volcano" { expect top(-2, []) == -2 and sea_level([]) == 0 }
