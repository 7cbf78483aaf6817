// What Fill has to do, in terms of the rock that a history leaves, and why the labels are enough to
// work that out. These are for `Game.fill`'s claims, and none of them runs.
import ./game { Game, settled_rock_is_right }
import ./growth { Sinking, layer_rule, rock_rule, sea_level }
import ./puzzle { Place }
import ./sinking_log { logged_total }
import ./stack { Stack }

// The settled ages' sinkings, and then any entry for the next.
pub spec fn guess(game: Game) -> [Sinking] {
  known = game.puzzle.history[..game.settled()]
  if game.log.get(game.settled()) is some(some(entry)) { known + [entry] } else { known }
}

pub spec fn has_possible_sea(game: Game) -> Bool {
  guess(game).size > game.settled() and sea_level(guess(game)) <= sea_level(game.puzzle.history)
}

// Whether a block of the reef would be of the oldest unsettled age, if its entry were right.
spec fn is_in_layer(game: Game, place: Place) -> Bool {
  game.puzzle.true_block(place) is not none
    and game.puzzle.block_after(guess(game), place)?.age == game.settled() + 1
}

pub spec fn is_drilled(game: Game, column: Size) -> Bool {
  any core in game.puzzle.survey.cores { core.column == column }
}

pub spec fn is_mismatched(game: Game, column: Size) -> Bool {
  is_drilled(game, column) and any place: Place {
    place.column == column
      and (game.label_at(place) == game.settled() + 1) != is_in_layer(game, place)
  }
}

pub spec fn label_after_fill(game: Game, place: Place) -> Int? {
  age = game.settled() + 1
  if is_in_layer(game, place) { return age }
  if game.label_at(place) == age { none } else { game.label_at(place) }
}

pub spec fn is_filled(game: Game, column: Size, filled: Stack) -> Bool {
  filled.ages.size == game.stacks[column].ages.size and every at, label in filled.ages {
    label == label_after_fill(game, Place { column, row: game.puzzle.floors[column] + at + 1 })
  }
}

// The settled labels reach just as high as the settled rock, so the layer begins above them.
pub proof fn layer_follows_from_labels(game: Game, column: Size) {
  require column < game.stacks.size

  spec age = game.settled() + 1
  spec floor = game.puzzle.floors[column]
  spec bottom = game.stacks[column].height_before(age)
  spec thickness = layer_rule(age, sea_level(guess(game)) - floor - bottom).size
  claim guess(game).size < age or every at in 0..game.stacks[column].ages.size {
    (rock_rule(floor, guess(game)).get(at)?.age == age) == (bottom <= at < bottom + thickness)
  }

  spec known = game.puzzle.history[..game.settled()]
  growth.later_ages_only_add(floor, game.puzzle.history, known)
  prove every at, label in game.stacks[column].ages {
    (label is some(its_age) and its_age < age) == (at < rock_rule(floor, known).size)
  } by {
    settled_rock_is_right(game, Place { column, row: floor + at + 1 })
  }

  prove bottom == rock_rule(floor, known).size
}

pub proof fn mismatch_is_a_change(game: Game, column: Size) {
  require column < game.stacks.size
  claim every filled: Stack {
    if is_filled(game, column, filled) {
      is_mismatched(game, column) == (is_drilled(game, column) and filled != game.stacks[column])
    }
  }
}

pub proof fn right_entry_settles(before: Game, after: Game) {
  spec age = before.settled() + 1

  require identical(after.puzzle, before.puzzle) and after.log == before.log
  require age <= after.log.size
  require every column, stack in after.stacks { is_filled(before, column, stack) }

  claim if after.log[age - 1] == after.puzzle.history[age - 1] { after.has_right(age) }

  if after.log[age - 1] == after.puzzle.history[age - 1] {
    prove every column, blocks in after.puzzle.columns {
      every at, block in blocks { (after.stacks[column].ages[at] == age) == (block.age == age) }
    } by {
      growth.later_ages_only_add(after.puzzle.floors[column], after.puzzle.history, guess(before))
    }
  }
}

pub proof fn settled_log_is_right(game: Game) {
  spec ages = guess(game).size
  claim logged_total(game.log[..ages]) == sea_level(guess(game))
}
