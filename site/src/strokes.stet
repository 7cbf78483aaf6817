// Follows the stroke that's under way. There's one at a time, which belongs to one pointer.
import ./game { Game, Refusal }
import ./layout { Square }
import ./stroke { Brush, Stroke }

pub helper strokes() {
  pub var stroke: Stroke? = none

  pub fn is_held_by_another(pointer: Int) -> Bool { @stroke is some(it) and it.pointer != pointer }

  pub fn begin(pointer: Int, brush: Brush, game: Game, square: Square) -> Refusal? {
    var painted = game
    refusal = if square.place() is some(place) { brush.apply(edit painted, place) } else { none }
    @stroke = Stroke { pointer, brush, before: game, painted, last: square }
    refusal
  }

  pub fn extend(pointer: Int, square: Square) -> Refusal? {
    var moved = @stroke else return none
    if moved.pointer != pointer or moved.last == square { return none }
    refusal = moved.extend(square)
    @stroke = moved
    refusal
  }

  // These two end the stroke, and return it for the caller to keep its paint or drop it.
  pub fn cut_short() -> Stroke? { @stroke.take() }

  pub fn release(pointer: Int) -> Stroke? {
    if @stroke?.pointer == pointer { @stroke.take() } else { none }
  }
}
