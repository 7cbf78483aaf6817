import ./examples { blocks_by_age, date_all, first_game, settle, spot }

test "a new game has just the ages that the cores give" {
  game = first_game()
  dated = game.puzzle.places().filter(place => game.age_at(place) is not none)
  expect dated == "C3 C4 C5 G-1 G1 I2 I4".words().list().map(name => spot(name))
  expect game.age_at(spot("G1")) == 3 and game.settled() == 0
}

test "younger rock can't be put under older rock, or older rock over younger" {
  var game = first_game()
  date_all(edit game, "B3", 2)
  expect game.date(spot("B1"), 3) == :older_above(spot("B3"))
  expect game.date(spot("B5"), 1) == :younger_below(spot("B3"))
  date_all(edit game, "B1 B5", 2)
  date_all(edit game, "B5", 4)
}

test "a core's date stays, and the volcano and the water take none" {
  var game = first_game()
  expect game.date(spot("C3"), 1) == :dated_by_core(2)
  expect game.erase(spot("C3")) == :dated_by_core(2)
  expect game.date(spot(each("D2", "F2", "L0")), 1) == :no_block
}

test "an age settles once it has its sinking, all of its blocks and no others" {
  var game = first_game()
  date_all(edit game, blocks_by_age[0] + " A-1", 1)
  game.write_log(1, 2)
  expect game.settled() == 0
  game.write_log(1, 1)
  expect game.erase(spot("A-1")) is none
  expect game.settled() == 0
  game.write_log(1, 2)
  expect game.settled() == 1
}

test "settled rock can't be changed or added to" {
  var game = first_game()
  settle(edit game, 1)
  expect game.erase(spot("B2")) == :settled(1)
  expect game.date(spot("B2"), 2) == :settled(1)
  expect game.date(spot("B3"), 1) == :settled(1)
  game.write_log(1, none)
  expect game.log[0] == 2
}

test "ages can be worked in any order, but settle from the oldest" {
  var game = first_game()
  for age in reverse 2..=4 { settle(edit game, age) }
  expect game.settled() == 0 and not game.is_solved()
  settle(edit game, 1)
  expect game.settled() == 4 and game.is_solved()
}
