// What the player is shown of each block.
import ./game { Game, settled_rock_is_right }
import ./growth { Material }
import ./puzzle { Place }
import ./survey { Sample }

// How one block looks. `material` is none until a core or a settled age has shown it.
pub data Face { age: Int?, material: Material?, sample: Sample, is_set: Bool }

// `settled` is how many ages are settled, which is worked out once for all the blocks.
pub fn Face.of(game: Game, place: Place, settled: Size) -> Face {
  spec drilled = game.puzzle.drilled_at(place)
  spec truth = game.puzzle.true_block(place)
  claim result.age == game.label_at(place) and result.sample == drilled

  // All that a core tells is on its block.
  claim if drilled.age is not none { result.age == drilled.age }
  claim if drilled.material is not none { result.material == drilled.material }

  // A block is set just when its true age is settled, and it then shows the truth.
  claim if settled == game.settled() {
    result.is_set == (truth is some(block) and block.age <= settled)
      and if result.is_set {
        result.age == truth?.age and result.material == truth?.material
      }
  }

  // Until then, it gives away no more than a core did.
  claim if not result.is_set { result.material == drilled.material }

  proof settled_rock_is_right(game, place)
  age = game.age_at(place)
  sample = game.puzzle.sample(place)
  is_set = age is some(number) and number <= settled
  material = if is_set { game.puzzle.block(place)?.material } else { sample.material }
  Face { age, material, sample, is_set }
}

pub fn Face.description(self) -> Text {
  age = if @age is some(number) { "age {number}" } else { "undated" }
  material = if @material is some(it) { ", {it.name}" } else { "" }
  source = if @is_set { ", settled" } else if @sample != Sample {} { ", in a core" } else { "" }
  age + material + source
}

pub fn Face.was_there_after(self, age: Int) -> Bool { @is_set and @age is some(own) and own <= age }
