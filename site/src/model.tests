// A plain model of the world, which shares no code with growth.stet or survey.stet.
import ./growth { Block }
import ./survey { Core }

// Drops one block at a time.
pub fn grown(floor: Int, history: [Int]) -> List<Block> {
  var blocks = List<Block>(), sea = 0
  for index, sinking in history {
    sea += sinking
    if sea - (floor + blocks.size) >= 3 {
      blocks.push(Block { age: index + 1, material: :sand })
    } else {
      while floor + blocks.size < sea { blocks.push(Block { age: index + 1, material: :coral }) }
    }
  }

  blocks
}

pub fn would_leave(history: [Int], core: Core) -> Bool {
  blocks = grown(core.floor, history)
  for at, sample in core.samples {
    if sample.age is some(age) and blocks.get(at)?.age != age { return false }
    if sample.material is some(material) and blocks.get(at)?.material != material { return false }
  }

  true
}

// Every way in which so many ages could go.
pub fn sequences(ages: Size) -> List<List<Int>> {
  List.filled_by(4.pow(ages), code => List.filled_by(ages, age => code / 4.pow(age) % 4))
}

pub fn can_add_up(start: [Int], ages: Int, total: Int) -> Bool {
  start.sum() <= total <= start.sum() + 3 * (ages - start.size)
}

// Whether the first ages of a history already go against one of a core's samples.
pub fn goes_against(start: [Int], core: Core, at: Size) -> Bool {
  sample = core.samples[at]
  block = grown(core.floor, start).get(at) else return (sample.age else 99) <= start.size
  (sample.age else block.age) != block.age
    or (sample.material else block.material) != block.material
}

pub fn fits(start: [Int], core: Core) -> Bool {
  for at in 0..core.samples.size {
    if goes_against(start, core, at) { return false }
  }

  true
}
