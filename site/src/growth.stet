// How the island sinks and its rock piles up.
//
// Heights are rows, which are fixed to the island. The first sea stood at the top of row 0, so once
// the island has sunk 5 blocks in all, the sea is at the top of row 5. A column's floor is the row
// of its highest volcanic block.

// Coral grows in water that's at most this many blocks deep.
pub const shallow = 2
pub const most_sinking = 3

pub type Sinking = Int where 0 <= it <= most_sinking
pub type Material = coral | sand

// Ages count from 1, which is the oldest.
pub data Block { age: Int, material: Material }

// A history has one sinking for each age, so the whole island shares it.
pub fn sea_level(history: [Sinking]) -> Int { history.sum(sinking => Int(sinking)) }

// What one age leaves in a column that's under `depth` blocks of water.
pub fn layer(age: Int, depth: Int) -> List<Block> {
  claim result == layer_rule(age, depth)

  if depth <= 0 { return [] }
  if depth > shallow { return [Block { age, material: :sand }] }
  List.filled(depth, Block { age, material: :coral })
}

// The blocks that a history leaves on a column's floor, from the bottom up.
pub fn rock(floor: Int, history: [Sinking]) -> List<Block> {
  claim result == rock_rule(floor, history)

  // Younger rock never lies under older rock, and no rock is ever left above the sea.
  claim every upper in 0..result.size {
    every lower in 0..upper { result[lower].age <= result[upper].age }
  }

  claim result.is_empty() or floor + result.size <= sea_level(history)

  var blocks = List<Block>()
  for age in 1..=history.size {
    blocks.extend(layer(age, sea_level(history[..age]) - floor - blocks.size))
  }

  blocks
}

// The row of a column's highest block, whether that's volcano, coral or sand.
pub fn top(floor: Int, history: [Sinking]) -> Int { floor + rock(floor, history).size }

// Land gains nothing, coral builds up to the surface in shallow water, and deeper water gains one
// block of sand.
pub spec fn layer_rule(age: Int, depth: Int) -> [Block] {
  if depth <= 0 {
    []
  } else if depth <= shallow {
    range_list(0, depth).map(_ => Block { age, material: :coral })
  } else {
    [Block { age, material: :sand }]
  }
}

// In each age the island sinks first, and then the column gains its layer.
pub spec fn rock_rule(floor: Int, history: [Sinking]) -> [Block] {
  claim result.is_empty() or floor + result.size <= sea_level(history)
  claim every block in result { 1 <= block.age <= history.size }
  claim every upper in 0..result.size {
    every lower in 0..upper { result[lower].age <= result[upper].age }
  }

  if history.is_empty() { return [] }
  older = rock_rule(floor, history[..history.size - 1])
  older + layer_rule(history.size, sea_level(history) - floor - older.size)
}

// Whether the rock of a history is that of `start`, with only younger rock on top of it.
pub spec fn is_built_on(floor: Int, history: [Sinking], start: [Sinking]) -> Bool {
  earlier = rock_rule(floor, start)
  later = rock_rule(floor, history)
  earlier.is_prefix_of(later)
    and every at in earlier.size..later.size { later[at].age > start.size }
}

pub proof fn later_ages_only_add(floor: Int, history: [Sinking], start: [Sinking]) {
  claim if start.is_prefix_of(history) { is_built_on(floor, history, start) }

  if start.size < history.size {
    later_ages_only_add(floor, history[..history.size - 1], start)
  }
}

// Because the whole island sinks together, an age's coral ends at the same row in every column.
pub proof fn reefs_are_level(west: Int, east: Int, history: [Sinking]) {
  spec coral = Block { age: history.size, material: :coral }
  spec west_rock = rock_rule(west, history)
  spec east_rock = rock_rule(east, history)
  claim if west_rock.has(coral) and east_rock.has(coral) {
    west + west_rock.size == east + east_rock.size
  }
}
