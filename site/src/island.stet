// Draws random volcanoes and histories, and keeps those that end as an atoll.
import random { Rng }
import ./growth { Sinking, sea_level, shallow, top }
import ./level { Level }

// `floors` has the row of each column's highest volcanic block.
pub data Island { floors: List<Int>, history: List<Sinking> }

// No floor is lower than this, which keeps the picture a sensible height.
const seabed = -5

pub fn random_atoll(edit rng: Rng, level: Level) -> Island {
  loop {
    island = Island { floors: volcano(edit rng, level), history: history(edit rng, level.ages) }
    if island.is_atoll() and island.is_eventful() { return island }
  }
}

// A volcano whose summit has fallen in, so that a section shows two peaks and a flooded crater.
fn volcano(edit rng: Rng, level: Level) -> List<Int> {
  crater = -rng.between(shallow, shallow + 2)
  middle = level.width / 2
  left = side(edit rng, middle, crater, level.ages)
  right = side(edit rng, middle, crater, level.ages)
  left.reversed() + [crater] + right
}

// One side's floors, from beside the crater's middle out to the edge.
fn side(edit rng: Rng, width: Size, crater: Int, ages: Size) -> List<Int> {
  summit = rng.between(1, ages / 2 + 1)
  summit_at = rng.between(width / 2 - 1, width / 2)
  var floors = List.filled(width, summit)
  for at in reverse 0..summit_at {
    even_step = (floors[at + 1] - crater) / (at + 1)
    floors[at] = max(crater, floors[at + 1] - even_step - min(even_step, rng.between(-1, 1)))
  }

  for at in summit_at + 1..width {
    even_step = (floors[at - 1] - seabed) / (width - at + 1)
    floors[at] = max(seabed, floors[at - 1] - max(0, even_step + rng.between(-1, 1)))
  }

  floors
}

fn history(edit rng: Rng, ages: Size) -> List<Sinking> {
  sinkings: List<Sinking> = [0, 1, 1, 2, 2, 3]
  List.filled_by(ages, _ => sinkings[rng.below(sinkings.size)])
}

// The volcano is under water, and just two reefs reach the surface, with a lagoon between them and
// open sea outside.
pub fn Island.is_atoll(self) -> Bool {
  sea = sea_level(@history)
  is_reef = @floors.map(floor => top(floor, @history) == sea)
  var reefs = 0
  for at in 1..is_reef.size {
    if is_reef[at] and not is_reef[at - 1] { reefs += 1 }
  }

  reefs == 2
    and is_reef.first() == false
    and is_reef.last() == false
    and is_reef.count(it => it) >= 4
    and @floors.all(floor => floor < sea)
}

// A steady history would be guessed and not deduced, and a still one would leave little to date.
fn Island.is_eventful(self) -> Bool {
  kinds = Set.of(@history).size
  pauses = @history.count(sinking => sinking == 0)
  sea = sea_level(@history)
  kinds >= (if @history.size > 4 { 4 } else { 3 })
    and pauses <= @history.size.ceil_div(4)
    and @history.first() != 0
    and @history.size + 1 <= sea <= @history.size + 4
}
