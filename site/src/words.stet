// The sentences that the page says about a game.
import ./game { Game, Refusal }
import ./growth { sea_level }
import ./layout { place_name }

// A sentence for the player, which lasts until their next move.
pub fn about_refusal(refusal: Refusal) -> Text? {
  rule = "Younger rock never lies under older rock"
  match refusal {
    :no_block => none
    :dated_by_core(age) => "The core has already dated that block to age {age}."
    :settled(age) => "Age {age} is settled, so its rock can't be changed."
    :younger_below(place) => "{rule}, and {place_name(place)} below it is younger."
    :older_above(place) => "{rule}, and {place_name(place)} above it is older."
  }
}

// What has been found out so far.
pub fn progress(game: Game) -> Text {
  settled = game.settled()
  if game.is_solved() { return "Every block is dated!" }
  if settled == 0 { return "Date every block, one age at a time." }
  "Age {settled} is settled."
}

pub fn next_step(game: Game) -> Text {
  puzzle = game.puzzle
  if game.is_solved() {
    return "In {puzzle.ages()} ages the island sank {puzzle.survey.sea} blocks, and left an atoll."
  }

  age = game.settled() + 1
  sinking = game.log[age - 1]
    else return "Work out from the cores how far the island sank in age {age}, and put that in the log."
  row = sea_level(puzzle.history[..age - 1]) + sinking
  "By your log, the sea of age {age} reached the top of row {row}. Paint the blocks that it left. They set once they and the log are right."
}
