// A puzzle with the player's work on it: an age on some blocks, and a log of each age's sinking.
//
// An age is settled once it and every age before it has the right sinking and just the right
// blocks. Its rock then sets, and can't be changed.
import ./fill_rule { Column, FillRefusal, Sight }
import ./fill_spec { has_possible_sea, is_mismatched, label_after_fill }
import ./growth { Sinking, sea_level }
import ./puzzle { Place, Puzzle }
import ./stack { Stack, are_in_order }

pub type Game {
  pub readonly puzzle: Puzzle,
  pub readonly stacks: List<Stack>,
  pub readonly log: List<Sinking?>,
}
  claim @log.size == @puzzle.history.size and @stacks.size == @puzzle.columns.size
  claim every column, stack in @stacks { stack.ages.size == @puzzle.columns[column].size }
  claim every stack in @stacks {
    every label in stack.ages {
      if label is some(age) { 1 <= age <= @log.size }
    }
  }
  // A block that a core has dated always shows that date.
  claim every column, stack in @stacks {
    every at, label in stack.ages {
      if @puzzle.drilled(column, at).age is some(age) { label == age }
    }
  }

// Why a block can't be changed.
pub type Refusal =
  | no_block
  | dated_by_core(age: Int)
  | settled(age: Int)
  | younger_below(Place)
  | older_above(Place)

// A game begins with just the ages that the cores give.
pub fn Game.new(take puzzle: Puzzle) -> Game {
  claim identical(result.puzzle, puzzle)
  claim every entry in result.log { entry is none }
  claim every place: Place { result.label_at(place) == puzzle.drilled_at(place).age }

  stacks = List.filled_by(puzzle.columns.size, column => dated_by_cores(puzzle, column))
  Game { puzzle, stacks, log: List.filled(puzzle.ages(), none) }
}

fn dated_by_cores(puzzle: Puzzle, column: Size) -> Stack {
  require column < puzzle.columns.size
  claim result.ages.size == puzzle.columns[column].size
  claim every at, label in result.ages { label == puzzle.drilled(column, at).age }

  Stack(List.filled_by(puzzle.columns[column].size, at => puzzle.sample_at(column, at).age))
}

pub spec fn Game.label_at(self, place: Place) -> Int? {
  stack = try @stacks.get(place.column)
  try stack.ages.get(place.row - @puzzle.floors[place.column] - 1)
}

pub fn Game.age_at(self, place: Place) -> Int? {
  claim result == @label_at(place)

  if @puzzle.block(place) is none { return none }
  @stacks[place.column].ages[@puzzle.position(place)]
}

// Whether there's an entry in the log, or a label that no core gave.
pub fn Game.has_work(self) -> Bool {
  claim result
    == ((any entry in @log { entry is not none })
      or any place: Place { @label_at(place) != @puzzle.drilled_at(place).age })

  @log.any(entry => entry is not none)
    or @puzzle.places().any(place => @age_at(place) != @puzzle.sample(place).age)
}

// How many ages are settled.
pub fn Game.settled(self) -> Size {
  claim result <= @log.size
  claim every age in 1..=result { @has_right(age) }
  claim result == @log.size or not @has_right(result + 1)

  for age in 1..=@log.size {
    if not @is_right(age) { return age - 1 }
  }

  @log.size
}

pub fn Game.is_solved(self) -> Bool {
  // A game is won when every sinking and every block's age is the true one, and only then.
  claim result
    == ((every index, sinking in @puzzle.history { @log[index] == sinking })
      and every column, blocks in @puzzle.columns {
        every at, block in blocks { @stacks[column].ages[at] == block.age }
      })

  @settled() == @log.size
}

pub spec fn Game.has_right(self, age: Int) -> Bool {
  1 <= age <= @log.size
    and @log[age - 1] == @puzzle.history[age - 1]
    and every column, blocks in @puzzle.columns {
      every at, block in blocks { (@stacks[column].ages[at] == age) == (block.age == age) }
    }
}

// The labels of settled ages are on just those ages' blocks.
pub proof fn settled_rock_is_right(game: Game, place: Place) {
  spec label = game.label_at(place)
  spec truth = game.puzzle.true_block(place)?.age
  claim if label is some(age) and age <= game.settled() { label == truth }
  claim if truth is some(age) and age <= game.settled() { label == truth }

  prove if label is some(age) and age <= game.settled() { game.has_right(age) }
  prove if truth is some(age) and age <= game.settled() { game.has_right(age) }
}

fn Game.is_right(self, age: Size) -> Bool {
  require 1 <= age <= @log.size
  claim result == @has_right(age)

  if @log[age - 1] != @puzzle.history[age - 1] { return false }
  for column, blocks in @puzzle.columns {
    for at, block in blocks {
      if (@stacks[column].ages[at] == age) != (block.age == age) { return false }
    }
  }

  true
}

// Labels a block with an age, or returns why it can't and changes nothing.
pub fn Game.date(edit self, place: Place, age: Int) -> Refusal? {
  require 1 <= age <= @log.size
  claim (result is none) == (old self).can_date(place, age)
  claim if result is none { @age_at(place) == age } else { identical(self, old self) }
  claim @differs_only_at(place, old self)
  claim if result is some(refusal) { @bears_out(refusal, place, age) }
  claim @keeps_what_is_known(old self)

  // A player who has made no mistake in a column is never refused the truth there.
  claim if @puzzle.block(place)?.age == age
      and @puzzle.sample(place).age is none
      and (old self).has_no_mistake(place.column) {
    result is none
  }

  if @age_at(place) == age { return none }
  if @lock(place) is some(refusal) { return refusal }
  if age <= @settled() { return :settled(age) }
  at = @puzzle.position(place)
  if @stacks[place.column].obstacle(at, age) is some(other) {
    obstacle = @puzzle.place(place.column, other)
    return if other < at { :younger_below(obstacle) } else { :older_above(obstacle) }
  }

  @stacks[place.column].label(at, age)
  none
}

// Clears a block's label, or returns why it can't and changes nothing.
pub fn Game.erase(edit self, place: Place) -> Refusal? {
  claim (result is none) == (old self).can_change(place)
  claim if result is none { @age_at(place) is none } else { identical(self, old self) }
  claim @differs_only_at(place, old self)
  claim if result is some(refusal) { @bears_out(refusal, place, none) }
  claim @keeps_what_is_known(old self)

  if @lock(place) is some(refusal) { return refusal }
  @stacks[place.column].erase(@puzzle.position(place))
  none
}

// Writes or clears an age's sinking, unless the age is settled.
pub fn Game.write_log(edit self, age: Int, sinking: Sinking?) {
  require 1 <= age <= @log.size
  claim if age > (old self).settled() {
    @log == (old @log).with_item_at(age - 1, sinking)
  } else {
    @log == old @log
  }

  claim identical(@stacks, old @stacks)
  claim @keeps_what_is_known(old self)

  if age > @settled() { @log[age - 1] = sinking }
}

// Gives the oldest unsettled age to its layer and to no other block, or returns why it can't and
// changes nothing.
pub fn Game.fill(edit self) -> FillRefusal? {
  require @settled() < @log.size

  spec before = old self
  spec age = before.settled() + 1

  // The first reason that applies is given, with the leftmost column.
  claim match result {
    some(:no_entry) => before.log[age - 1] is none
    some(:above_todays_sea) => before.log[age - 1] is not none and not has_possible_sea(before)
    some(:mismatch(column)) => has_possible_sea(before)
      and is_mismatched(before, column)
      and every left in 0..column { not is_mismatched(before, left) }
    none => has_possible_sea(before) and every column: Size { not is_mismatched(before, column) }
  }

  claim if result is not none { identical(self, before) }
  claim if result is none {
    every place: Place { @label_at(place) == label_after_fill(before, place) }
  }

  // A right entry is never a miss, a wrong one never sets, and no work that counts is spoiled.
  claim if result is none {
    (@settled() >= age) == (@log[age - 1] == @puzzle.history[age - 1])
  }

  claim @log == before.log and @keeps_what_is_known(before)
  claim every core in @puzzle.survey.cores { @stacks[core.column] == before.stacks[core.column] }

  seen = @sight()
  prove every column, it in seen.columns {
    if seen.filled(it) returns filled {
      @log[age - 1] is none or fill_spec.is_filled(self, column, filled)
    }
  } by {
    fill_spec.layer_follows_from_labels(self, column)
  }

  prove every column, it in seen.columns {
    if seen.filled(it) returns filled {
      @log[age - 1] is none or is_mismatched(self, column) == (it.is_drilled and filled != it.stack)
    }
  } by {
    fill_spec.mismatch_is_a_change(self, column)
  }

  if seen.refusal() is some(refusal) { return refusal }
  @stacks = seen.columns.map(column => seen.filled(column))
  proof fill_spec.right_entry_settles(before, self)
  prove every earlier in 1..age { @has_right(earlier) }
  none
}

// Fill is told the labels, the log, and the rest of what's on show, and nothing else.
fn Game.sight(self) -> Sight {
  require @settled() < @log.size
  claim result.log == @log and result.age == @settled() + 1
  claim result.todays_sea == sea_level(@puzzle.history)
  claim if @log[@settled()] is not none { result.sea() == sea_level(fill_spec.guess(self)) }
  claim result.columns.size == @stacks.size
  claim every column, it in result.columns {
    it.floor == @puzzle.floors[column]
      and it.stack == @stacks[column]
      and it.is_drilled == fill_spec.is_drilled(self, column)
  }

  proof fill_spec.settled_log_is_right(self)
  columns = List.filled_by(@stacks.size, column => Column {
    floor: @puzzle.floors[column],
    stack: @stacks[column],
    is_drilled: @puzzle.survey.cores.any(core => core.column == column),
  })

  Sight { columns, log: @log, age: @settled() + 1, todays_sea: @puzzle.survey.sea }
}

// A block is the player's to change, unless a core has dated it or its label's age is settled.
pub spec fn Game.can_change(self, place: Place) -> Bool {
  @puzzle.true_block(place) is not none
    and @puzzle.drilled_at(place).age is none
    and not (@label_at(place) is some(age) and age <= @settled())
}

// A block takes the age that it has, or any unsettled one that leaves its column in order.
pub spec fn Game.can_date(self, place: Place, age: Int) -> Bool {
  if @label_at(place) == age { return true }
  @can_change(place) and age > @settled() and every at, label in @stacks[place.column].ages {
    row = @puzzle.floors[place.column] + at + 1
    (row >= place.row or are_in_order(label, age))
      and (row <= place.row or are_in_order(age, label))
  }
}

pub spec fn Game.differs_only_at(self, place: Place, before: Game) -> Bool {
  @log == before.log
    and every other: Place { other == place or @label_at(other) == before.label_at(other) }
}

// Whether a refusal's reason is true. `wanted` is the age that the block was to be given.
pub spec fn Game.bears_out(self, refusal: Refusal, place: Place, wanted: Int?) -> Bool {
  match refusal {
    :no_block => @puzzle.true_block(place) is none
    :dated_by_core(age) => @puzzle.drilled_at(place).age == age
    :settled(age) => age <= @settled() and (@label_at(place) == age or wanted == age)
    :younger_below(other) => other.column == place.column
      and other.row < place.row
      and not are_in_order(@label_at(other), wanted)
    :older_above(other) => other.column == place.column
      and other.row > place.row
      and not are_in_order(wanted, @label_at(other))
  }
}

// No move changes the puzzle, relabels a block that a core has dated, or spoils a settled age.
pub spec fn Game.keeps_what_is_known(self, before: Game) -> Bool {
  identical(@puzzle, before.puzzle)
    and (every age in 1..=before.settled() { @has_right(age) })
    and every column, stack in before.stacks {
      every at, label in stack.ages {
        if @puzzle.sample_at(column, at).age is not none { @stacks[column].ages[at] == label }
      }
    }
}

pub spec fn Game.has_no_mistake(self, column: Size) -> Bool {
  column < @stacks.size and every at, label in @stacks[column].ages {
    label is none or label == @puzzle.columns[column][at].age
  }
}

fn Game.lock(self, place: Place) -> Refusal? {
  if @puzzle.block(place) is none { return :no_block }
  if @puzzle.sample(place).age is some(age) { return :dated_by_core(age) }
  if @age_at(place) is some(age) and age <= @settled() { return :settled(age) }
  none
}
