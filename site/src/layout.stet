// Where things go in the section's drawing. Its y is 0 at the first sea, and grows downward.
import ./puzzle { Place, Puzzle }

pub const block_width = 40
pub const block_height = 34

const sky_height = 82
const palm_height = 50
const ruler_width = 32
const tags_width = 42

// No screen reaches this many squares from the section.
const farthest = 10_000

pub fn left_of(column: Int) -> Int { column * block_width }
pub fn middle_of(column: Int) -> Int { left_of(column) + block_width / 2 }
pub fn top_of(row: Int) -> Int { -row * block_height }

// The part of the drawing that always shows. The scenery runs on past it, to fill any window.
pub data Frame { left: Int, top: Int, width: Int, height: Int }

pub fn frame(puzzle: Puzzle) -> Frame {
  top = top_of(puzzle.survey.sea) - sky_height
  Frame {
    left: -ruler_width,
    top,
    width: ruler_width + left_of(puzzle.floors.size) + tags_width,
    height: top_of(lowest_floor(puzzle) - 1) - top,
  }
}

// How far to zoom out to see the young volcano's summit, which stood above today's sky.
pub fn zoom_for_summit(puzzle: Puzzle) -> F64 {
  summit = (puzzle.floors.max() else 0) * block_height + palm_height
  height = frame(puzzle).height
  F64(height) / F64(height + max(0, summit - sky_height))
}

// The move that keeps the middle of the frame's bottom edge in place during a zoom.
pub fn Frame.shift_for(self, zoom: F64) -> (F64, F64) {
  ((1.0 - zoom) * F64(@left + @width / 2), (1.0 - zoom) * F64(@top + @height))
}

pub fn lowest_floor(puzzle: Puzzle) -> Int { puzzle.floors.min() else 0 }

pub fn column_name(column: Size) -> Text { "{Char(u8('A' + column))}" }

pub fn place_name(place: Place) -> Text { "{column_name(place.column)}{place.row}" }

// The volcano's outline, with flanks that step on down beyond both ends of the section.
pub fn volcano_path(floors: [Int]) -> Text {
  flank = 30
  first = floors.first() else 0
  last = floors.last() else 0
  var path = "M{left_of(-flank)} {top_of(first - flank)}"
  for column in -flank..floors.size + flank {
    floor = floors.get(column)
      else (if column < 0 { first + column } else { last + floors.size - 1 - column })
    path.add("V{top_of(floor)}H{left_of(column + 1)}")
  }

  path + "V{top_of(first - flank)}Z"
}

// A square of the grid that the pointer moves over, which runs on past every edge of the section.
pub data Square { column: Int, row: Int }

// There are no places to the left of the first column.
pub fn Square.place(self) -> Place? { Place { column: try Size.of(@column), row: @row } }

// The square under a point, which is given in fractions of the frame's width and height.
pub fn Frame.square_at(self, across: F64, down: F64) -> Square {
  x = F64(@left) + across * F64(@width)
  y = F64(@top) + down * F64(@height)
  Square {
    column: (x / F64(block_width)).floor().to_int_clamped(-farthest, farthest),
    row: (-y / F64(block_height)).ceil().to_int_clamped(-farthest, farthest),
  }
}
