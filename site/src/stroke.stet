// One press or drag of the brush across the section.
import ./game { Game, Refusal }
import ./layout { Square }
import ./puzzle { Place }

pub type Brush = age(Int) | eraser

pub fn Brush.apply(self, edit game: Game, place: Place) -> Refusal? {
  claim game.differs_only_at(place, old game)
  claim if result is none { game.label_at(place) == @label() } else { identical(game, old game) }

  match self {
    :age(age) => game.date(place, age)
    :eraser => game.erase(place)
  }
}

pub spec fn Brush.label(self) -> Int? {
  if self is :age(age) { age } else { none }
}

pub data Stroke {
  // Which finger or mouse is making it.
  pointer: Int,
  brush: Brush,
  // The game as it was when the stroke began.
  before: Game,
  last: Square,
  has_moved: Bool = false,
}

// Paints as far as a square. A drag is expected to cross cores, settled rock and water, so this
// only reports a block that would be out of order.
pub fn Stroke.extend(edit self, edit game: Game, to: Square) -> Refusal? {
  // A drag leaves the log alone, and no label but its brush's.
  claim @brush == old @brush and identical(@before, old @before)
  claim game.log == (old game).log
  claim every place: Place {
    game.label_at(place) == (old game).label_at(place) or game.label_at(place) == @brush.label()
  }

  if to == @last { return none }
  from = replace(edit @last, to)
  @has_moved = true
  var reported: Refusal? = none
  for square in line(from, to) {
    place = square.place() else continue
    refusal = @brush.apply(edit game, place)
    if refusal is some(:younger_below(_) | :older_above(_)) { reported = refusal }
  }

  reported
}

// A tap on a block that already had the brush's age takes that age off.
pub fn Stroke.finish(self, edit game: Game) -> Refusal? {
  claim if not @has_moved
      and @last.place() is some(tapped)
      and @brush is :age(age)
      and @before.label_at(tapped) == age {
    game.differs_only_at(tapped, old game) and (result is not none or game.label_at(tapped) is none)
  } else {
    identical(game, old game)
  }

  place = try @last.place()
  if @has_moved or @brush != :age(try @before.age_at(place)) { return none }
  game.erase(place)
}

// The squares on a straight line, with both ends. A fast drag jumps several blocks at a time.
fn line(from: Square, to: Square) -> List<Square> {
  across = to.column - from.column
  up = to.row - from.row
  steps = max(1, max(across.abs(), up.abs()))
  List.filled_by(steps + 1, step => Square {
    column: from.column + (2 * across * step + steps).floor_div(2 * steps),
    row: from.row + (2 * up * step + steps).floor_div(2 * steps),
  })
}
