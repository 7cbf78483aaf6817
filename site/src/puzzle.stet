// A puzzle: an island, its true history, and cores that give that history away.
import ./growth { Block, Sinking, rock, rock_rule, sea_level }
import ./survey { Core, Sample, Survey, explains, explains_core, is_deducible, is_reading_of }

// A block's position. Columns count from 0 at the left, and growth.stet explains the rows.
pub data Place { column: Size, row: Int }

pub type Puzzle {
  pub readonly floors: List<Int>,
  pub readonly history: List<Sinking>,
  // Each column's true blocks, from the bottom up.
  pub readonly columns: List<List<Block>>,
  pub readonly survey: Survey,
  // How many ages a solver may have to look ahead.
  pub readonly lookahead: Size,
}
  // One history, with one sinking in each age, made every column.
  claim @columns.size == @floors.size
  claim every column, blocks in @columns { blocks == rock_rule(@floors[column], @history) }
  // The cores are from this island's columns, and tell the truth.
  claim every core in @survey.cores { @floors.get(core.column) == core.floor }
  claim explains(@history, @survey)
  // Each sample has a block to itself, so none is hidden from the player.
  claim every core in @survey.cores { core.samples.size == @columns[core.column].size }
  claim every later, core in @survey.cores {
    every earlier in 0..later { @survey.cores[earlier].column != core.column }
  }
  // No other history would have left the same evidence.
  claim every other: List<Sinking> {
    if explains(other, @survey) { other == @history }
  }
  // Each age follows from those before it, by looking no further ahead than `lookahead`.
  claim every age in 1..=@history.size { is_deducible(age, @history, @survey, @lookahead) }

// Returns none unless the cores are true, are from different columns and settle every age.
pub fn Puzzle.of(
  take floors: List<Int>,
  take history: List<Sinking>,
  take cores: List<Core>,
  lookahead: Size,
) -> Puzzle? {
  claim if result is some(puzzle) {
    puzzle.floors == floors
      and puzzle.history == history
      and puzzle.survey.cores == cores
      and puzzle.lookahead == lookahead
  }

  for at, core in cores {
    if cores[..at].any(earlier => earlier.column == core.column) { return none }
  }

  if not cores.all(core => floors.get(core.column) == core.floor) { return none }
  if not cores.all(core => core.is_left_by(history)) { return none }
  survey = Survey { ages: history.size, sea: sea_level(history), cores }
  if not survey.settles(history, lookahead) { return none }
  columns = floors.map(floor => rock(floor, history))
  Puzzle { floors, history, columns, survey, lookahead }
}

pub fn Puzzle.ages(self) -> Size { @history.size }

// How many blocks are between a place and its column's floor.
pub fn Puzzle.position(self, place: Place) -> Int { place.row - @floors[place.column] - 1 }

pub fn Puzzle.place(self, column: Size, position: Size) -> Place {
  Place { column, row: @floors[column] + position + 1 }
}

// Returns none in the volcano, in the water and outside the section.
pub fn Puzzle.block(self, place: Place) -> Block? {
  claim result == @true_block(place)

  if place.column >= @columns.size { return none }
  @columns[place.column].get(@position(place))
}

// A column's blocks begin in the row above its floor.
pub spec fn Puzzle.true_block(self, place: Place) -> Block? { @block_after(@history, place) }

// The block that a history would have left at a place.
pub spec fn Puzzle.block_after(self, history: [Sinking], place: Place) -> Block? {
  floor = try @floors.get(place.column)
  rock_rule(floor, history).get(place.row - floor - 1)
}

// Every place that has a block, column by column from the bottom up.
pub fn Puzzle.places(self) -> List<Place> {
  claim every place: Place { result.has(place) == (@true_block(place) is not none) }

  var places = List<Place>()
  for column, blocks in @columns {
    for position in 0..blocks.size {
      invariant every place: Place {
        places.has(place)
          == (place.column < column and @true_block(place) is not none
            or place.column == column and 0 < place.row - @floors[column] <= position)
      }

      places.push(@place(column, position))
    }
  }

  places
}

// What a core shows at a place, which is nothing where none was drilled.
pub fn Puzzle.sample(self, place: Place) -> Sample {
  claim result == @drilled_at(place)
  claim is_reading_of(result, @true_block(place))

  @sample_at(place.column, @position(place))
}

pub fn Puzzle.sample_at(self, column: Size, position: Int) -> Sample {
  claim result == @drilled(column, position)

  core = @survey.cores.first_where(it => it.column == column) else return Sample {}
  core.samples.get(position) else Sample {}
}

pub spec fn Puzzle.drilled_at(self, place: Place) -> Sample {
  floor = @floors.get(place.column) else return Sample {}
  @drilled(place.column, place.row - floor - 1)
}

// The survey's sample of a column's block, counting from the bottom.
pub spec fn Puzzle.drilled(self, column: Size, position: Int) -> Sample {
  claim every core in @survey.cores {
    if core.column == column { result == (core.samples.get(position) else Sample {}) }
  }

  claim if every core in @survey.cores { core.column != column } { result == Sample {} }
  claim is_reading_of(
    result,
    if @columns.get(column) is some(blocks) { blocks.get(position) } else { none },
  )

  core = @survey.cores.last_where(it => it.column == column) else return Sample {}
  core.samples.get(position) else Sample {}
}

// The samples on the section's blocks, with today's sea, leave just one history.
pub proof fn what_is_shown_has_one_answer(puzzle: Puzzle, guess: List<Sinking>) {
  require guess.size == puzzle.history.size and sea_level(guess) == puzzle.survey.sea
  require every place: Place {
    if puzzle.true_block(place) is not none {
      is_reading_of(puzzle.drilled_at(place), puzzle.block_after(guess, place))
    }
  }

  claim guess == puzzle.history

  prove every core in puzzle.survey.cores { explains_core(guess, core) } by {
    prove every at, sample in core.samples {
      is_reading_of(sample, rock_rule(core.floor, guess).get(at))
    } by {
      spec place = Place { column: core.column, row: core.floor + at + 1 }
      prove puzzle.true_block(place) is not none
      prove puzzle.drilled_at(place) == sample
    }
  }

  prove explains(guess, puzzle.survey)
}
