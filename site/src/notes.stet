// The player's work on one atoll, as it's saved.
import json { Json }
import ./game { Game }
import ./growth { Sinking }
import ./puzzle { Place, Puzzle }

pub data Notes { ages: List<List<Int?>> = [], log: List<Int?> = [] }

pub Notes is Json

// Whether the notes have all of a game's labels and its log.
pub spec fn Notes.are_of(self, game: Game) -> Bool {
  @ages.size == game.stacks.size
    and (every column, stack in game.stacks { @ages[column] == stack.ages })
    and @log.size == game.log.size
    and every index, entry in game.log {
      if entry is some(sinking) { @log[index] == Int(sinking) } else { @log[index] is none }
    }
}

pub fn Notes.of(game: Game) -> Notes {
  claim result.are_of(game)

  Notes {
    ages: game.stacks.map(stack => stack.ages),
    log: game.log.map(entry => entry.map(sinking => Int(sinking))),
  }
}

// Saved text could say anything, so it's replayed as moves, and those that break a rule are
// dropped. The log comes last, so that no age settles before all the labels are back.
pub fn Notes.resume(self, take puzzle: Puzzle) -> Game {
  claim identical(result.puzzle, puzzle)

  // None of the player's work is lost or changed.
  claim every saved: Game {
    if identical(saved.puzzle, puzzle) and @are_of(saved) {
      result.log == saved.log
        and every place: Place { result.label_at(place) == saved.label_at(place) }
    }
  }

  var game = Game(puzzle)
  places = puzzle.places()
  for done, place in places {
    invariant every saved: Game {
      if identical(saved.puzzle, puzzle) and @are_of(saved) {
        is_part_of(game, saved)
          and every it in places[..done] { game.label_at(it) == saved.label_at(it) }
      }
    }

    column = @ages.get(place.column) else continue
    if column.get(game.puzzle.position(place)) is some(some(age)) and 1 <= age <= game.log.size {
      prove every saved: Game {
        if identical(saved.puzzle, puzzle) and @are_of(saved) { game.can_date(place, age) }
      } by {
        saved_label_is_taken(game, saved, place, age)
      }

      _ = game.date(place, age)
    }
  }

  for index, entry in @log {
    invariant every at in index..game.log.size { game.log[at] is none }
    invariant every saved: Game {
      if identical(saved.puzzle, puzzle) and @are_of(saved) {
        every at in 0..index { game.log[at] == saved.log[at] }
      }
    }

    if index < game.log.size and entry is some(sinking) {
      game.write_log(index + 1, Sinking.of(sinking))
    }
  }

  game
}

spec fn is_part_of(game: Game, whole: Game) -> Bool {
  every place: Place {
    game.label_at(place) is none or game.label_at(place) == whole.label_at(place)
  }
}

// The saved labels were in order, so those that are back can't be in the way of the next.
proof fn saved_label_is_taken(game: Game, saved: Game, place: Place, age: Int) {
  require identical(game.puzzle, saved.puzzle) and is_part_of(game, saved)
  require saved.label_at(place) == age and every entry in game.log { entry is none }
  claim game.can_date(place, age)

  prove not game.has_right(1)
  prove every at, label in game.stacks[place.column].ages {
    label is none or label == saved.stacks[place.column].ages[at]
  } by {
    spec other = Place { column: place.column, row: game.puzzle.floors[place.column] + at + 1 }
    prove game.label_at(other) == label
  }
}
