import ./examples { first_game, settle, spot }

data Move { block: u8, age: u8, sinking: Sinking? }

test "a game comes back just as it was saved" (moves: List<Move>) {
  var game = first_game()
  for age in 1..=each(0, 2) { settle(edit game, age) }
  places = game.puzzle.places()
  for move in moves {
    _ = game.date(places[move.block % places.size], move.age % 4 + 1)
    game.write_log(move.age % 4 + 1, move.sinking)
  }

  expect Notes.of(game).resume(game.puzzle) == game
}

test "any notes at all can be resumed, and leave the cores' dates alone" (notes: Notes) {
  expect notes.resume(first_game().puzzle).age_at(spot("C3")) == 2
}

test "notes that break the rules lose just the parts that do" {
  game = Notes { ages: [[3, 1, 9, 4, 4, 4]], log: [7, 1, none, 2, 2] }.resume(first_game().puzzle)
  expect game.stacks[0].ages == [3, none, none, 4]
  expect game.log == [none, 1, none, 2]
}
