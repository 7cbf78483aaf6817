// A puzzle: an island, its true history, and cores that give that history away.
import ./growth { Block, Sinking, rock, rock_rule, sea_level }
import ./survey { Core, Sample, Survey, explains }

// A block's position. Columns count from 0 at the left, and growth.stet explains the rows.
pub data Place { column: Size, row: Int }

pub type Puzzle {
  pub readonly floors: List<Int>,
  pub readonly history: List<Sinking>,
  // Each column's true blocks, from the bottom up.
  pub readonly columns: List<List<Block>>,
  pub readonly survey: Survey,
  // How many ages a solver may have to look ahead.
  pub readonly lookahead: Size,
}
  // One history, with one sinking in each age, made every column.
  claim @columns.size == @floors.size
  claim every column, blocks in @columns { blocks == rock_rule(@floors[column], @history) }
  // The cores are from this island's columns, and tell the truth.
  claim every core in @survey.cores { @floors.get(core.column) == core.floor }
  claim explains(@history, @survey)
  // No other history would have left the same evidence.
  claim every other: List<Sinking> {
    if explains(other, @survey) { other == @history }
  }

// Returns none unless the cores are true and settle every age.
pub fn Puzzle.of(
  take floors: List<Int>,
  take history: List<Sinking>,
  take cores: List<Core>,
  lookahead: Size,
) -> Puzzle? {
  if not cores.all(core => floors.get(core.column) == core.floor) { return none }
  if not cores.all(core => core.is_left_by(history)) { return none }
  survey = Survey { ages: history.size, sea: sea_level(history), cores }
  if not survey.settles(history, lookahead) { return none }
  columns = floors.map(floor => rock(floor, history))
  Puzzle { floors, history, columns, survey, lookahead }
}

pub fn Puzzle.ages(self) -> Size { @history.size }

// How many blocks are between a place and its column's floor.
pub fn Puzzle.position(self, place: Place) -> Int { place.row - @floors[place.column] - 1 }

pub fn Puzzle.place(self, column: Size, position: Size) -> Place {
  Place { column, row: @floors[column] + position + 1 }
}

// Returns none in the volcano, in the water and outside the section.
pub fn Puzzle.block(self, place: Place) -> Block? {
  if place.column >= @columns.size { return none }
  @columns[place.column].get(@position(place))
}

// Every place that has a block, column by column from the bottom up.
pub fn Puzzle.places(self) -> List<Place> {
  var places = List<Place>()
  for column, blocks in @columns {
    for position in 0..blocks.size { places.push(@place(column, position)) }
  }

  places
}

// What a core shows at a place, which is nothing where none was drilled.
pub fn Puzzle.sample(self, place: Place) -> Sample { @sample_at(place.column, @position(place)) }

pub fn Puzzle.sample_at(self, column: Size, position: Int) -> Sample {
  core = @survey.cores.first_where(it => it.column == column) else return Sample {}
  core.samples.get(position) else Sample {}
}
