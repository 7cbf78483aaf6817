// Fill's rule. This file knows nothing of puzzles, so it can't go by the hidden answer.
// `Game.fill` applies it, and is proved to do what fill_spec.stet says.
import ./growth { Sinking, layer }
import ./sinking_log { logged_total }
import ./stack { Stack }

// All that Fill goes by, and the player can see it all. `age` is the oldest that isn't settled.
pub data Sight { columns: List<Column>, log: List<Sinking?>, age: Size, todays_sea: Int }
  where 1 <= age <= log.size

// The stack has a label or a blank for each block within the reef's outline.
pub data Column { floor: Int, stack: Stack, is_drilled: Bool }

pub type FillRefusal = no_entry | above_todays_sea | mismatch(column: Size)

pub fn Sight.refusal(self) -> FillRefusal? {
  if @log[@age - 1] is none { return :no_entry }
  if @sea() > @todays_sea { return :above_todays_sea }
  :mismatch(try @columns.find_where(it => it.is_drilled and @filled(it) != it.stack))
}

// A column's labels, once the age is on its layer and on no other block.
pub fn Sight.filled(self, column: Column) -> Stack {
  depth = @sea() - column.floor - column.stack.height_before(@age)
  column.stack.with_layer(@age, layer(@age, depth).size)
}

pub fn Sight.sea(self) -> Int { logged_total(@log[..@age]) }
