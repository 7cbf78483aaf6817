// Follows the stroke that's under way. There's one at a time, which belongs to one pointer.
import ./game { Game, Refusal }
import ./layout { Square }
import ./stroke { Brush, Stroke }

pub helper strokes() {
  pub var stroke: Stroke? = none

  pub fn is_held_by_another(pointer: Int) -> Bool { @stroke is some(it) and it.pointer != pointer }

  pub fn begin(edit game: Game, pointer: Int, brush: Brush, square: Square) -> Refusal? {
    @stroke = Stroke { pointer, brush, before: game, last: square }
    brush.apply(edit game, try square.place())
  }

  pub fn is_moved_by(pointer: Int, square: Square) -> Bool {
    @stroke is some(it) and it.pointer == pointer and it.last != square
  }

  pub fn extend(edit game: Game, square: Square) -> Refusal? {
    var moved = @stroke else return none
    refusal = moved.extend(edit game, square)
    @stroke = moved
    refusal
  }

  // These two end the stroke, and return it for the caller to keep its paint or drop it.
  pub fn cut_short() -> Stroke? { @stroke.take() }

  pub fn release(pointer: Int) -> Stroke? {
    if @stroke?.pointer == pointer { @stroke.take() } else { none }
  }
}
