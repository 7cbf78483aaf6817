// What the player has in hand: an age's brush or the eraser, and perhaps the log's pencil.
import ./stroke { Brush }

pub helper hand(ages: Size, settled: Size) {
  pub var is_erasing = false
  pub var is_pencil_on = false

  var chosen_age = 1

  // The brush moves on by itself when its age is settled.
  live age = max(@chosen_age, settled + 1).clamp(1, ages)

  pub live brush: Brush = if @is_erasing { :eraser } else { :age(@age) }
  pub live held_age = if @is_erasing or settled == ages { none } else { some(@age) }

  pub fn choose_age(chosen: Int) {
    @chosen_age = chosen
    @is_erasing = false
  }

  pub fn toggle_eraser() { @is_erasing = not @is_erasing }
  pub fn flip_pencil_switch() { @is_pencil_on = not @is_pencil_on }
}
