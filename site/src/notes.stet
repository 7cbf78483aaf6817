// The player's work on one atoll, as it's saved.
import json { Json }
import ./game { Game }
import ./growth { Sinking }
import ./puzzle { Puzzle }

pub data Notes { ages: List<List<Int?>> = [], log: List<Int?> = [] }

pub Notes is Json

pub fn Notes.of(game: Game) -> Notes {
  Notes {
    ages: game.stacks.map(stack => stack.ages),
    log: game.log.map(entry => entry.map(sinking => Int(sinking))),
  }
}

// Saved text could say anything, so it's replayed as moves, and those that break a rule are
// dropped. The log comes last, so that no age settles before all the labels are back.
pub fn Notes.resume(self, take puzzle: Puzzle) -> Game {
  var game = Game(puzzle)
  for place in game.puzzle.places() {
    column = @ages.get(place.column) else continue
    if column.get(game.puzzle.position(place)) is some(some(age)) and 1 <= age <= game.log.size {
      _ = game.date(place, age)
    }
  }

  for index, entry in @log {
    if index < game.log.size and entry is some(sinking) {
      game.write_log(index + 1, Sinking.of(sinking))
    }
  }

  game
}
