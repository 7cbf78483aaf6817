// Where the arrow keys move among the blocks.
import ./puzzle { Place, Puzzle }

pub fn first_place(puzzle: Puzzle) -> Place { puzzle.place(0, 0) }

// A step sideways goes to the nearest block of the next column, and the edges stop a step.
pub fn step(puzzle: Puzzle, from: Place, key: Str) -> Place? {
  (across, up) = try direction(key)
  column = (from.column + across).clamp(0, puzzle.floors.size - 1)
  floor = puzzle.floors[column]
  Place { column, row: (from.row + up).clamp(floor + 1, floor + puzzle.columns[column].size) }
}

table direction(key: Str) -> (Int, Int)? {
  "ArrowLeft"  => (-1, 0)
  "ArrowRight" => (1, 0)
  "ArrowUp"    => (0, 1)
  "ArrowDown"  => (0, -1)
  else         => none
}
