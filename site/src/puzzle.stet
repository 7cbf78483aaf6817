// A puzzle: an island, its true history, and cores that give that history away.
import ./growth { Block, Sinking, rock, sea_level }
import ./survey { Core, Survey, explains }

// A block's position. Columns count from 0 at the left, and growth.stet explains the rows.
pub data Place { column: Size, row: Int }

pub type Puzzle {
  pub readonly floors: List<Int>,
  pub readonly history: List<Sinking>,
  pub readonly survey: Survey,
  // How many ages a solver may have to look ahead.
  pub readonly lookahead: Size,
}
  // The cores are from this island's columns, and tell the truth.
  claim every core in @survey.cores { @floors.get(core.column) == core.floor }
  claim explains(@history, @survey)
  // No other history would have left the same evidence.
  claim every other: List<Sinking> {
    if explains(other, @survey) { other == @history }
  }

// Returns none unless the cores are true and settle every age.
pub fn Puzzle.of(
  take floors: List<Int>,
  take history: List<Sinking>,
  take cores: List<Core>,
  lookahead: Size,
) -> Puzzle? {
  if not cores.all(core => floors.get(core.column) == core.floor) { return none }
  if not cores.all(core => core.is_left_by(history)) { return none }
  survey = Survey { ages: history.size, sea: sea_level(history), cores }
  if not survey.settles(history, lookahead) { return none }
  Puzzle { floors, history, survey, lookahead }
}

pub fn Puzzle.ages(self) -> Size { @history.size }

// A column's true blocks, from the bottom up.
pub fn Puzzle.rock(self, column: Size) -> List<Block> { rock(@floors[column], @history) }
