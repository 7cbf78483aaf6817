// The help that the player had with one atoll, up to its first win.
import json { Json }
import ./growth { Sinking }

pub data Miss { age: Int, sinking: Sinking }

Miss is Json

pub type Tally {
  pub readonly hints: Size = 0,
  pub readonly misses: List<Miss> = [],
  pub readonly is_fixed: Bool = false,
}
  // A tally never goes down, and a win fixes it for good.
  claim every method { @hints >= old @hints and (old @misses).is_prefix_of(@misses) }
  claim every method {
    if old @is_fixed { identical(self, old self) }
  }
  // Once there has been a hint or a miss, nothing leads to a star.
  claim every method {
    if (old self).is_aided() { @is_aided() and not @has_star() }
  }

spec fn Tally.is_aided(self) -> Bool { @hints > 0 or @misses.size > 0 }

pub Tally is Json

pub fn Tally.new() -> Tally {
  claim result.hints == 0 and result.misses.is_empty() and not result.is_fixed

  Tally {}
}

pub fn Tally.count_hint(edit self) {
  claim @misses == old @misses and @is_fixed == old @is_fixed
  claim @is_fixed or @is_aided()
  claim if not @is_fixed { @hints == old @hints + 1 }

  if not @is_fixed { @hints += 1 }
}

pub fn Tally.count_miss(edit self, miss: Miss) {
  claim @hints == old @hints and @is_fixed == old @is_fixed
  claim @is_fixed or @is_aided()
  claim if not @is_fixed {
    @misses == if (old @misses).has(miss) { old @misses } else { old @misses + [miss] }
  }

  if not @is_fixed and not @misses.has(miss) { @misses.push(miss) }
}

pub fn Tally.fix(edit self) {
  claim @is_fixed and @hints == old @hints and @misses == old @misses
  claim @has_star() == not @is_aided()

  @is_fixed = true
}

pub fn Tally.has_star(self) -> Bool { @is_fixed and @hints == 0 and @misses.is_empty() }

test "a miss counts once for each age and sinking, and nothing counts after a win" {
  var tally = Tally()
  for (age, sinking) in [(1, 3), (2, 3), (1, 3), (1, 0)] { tally.count_miss(Miss { age, sinking }) }
  tally.count_hint()
  tally.fix()
  tally.count_hint()
  tally.count_miss(Miss { age: 4, sinking: 0 })
  expect (tally.hints, tally.misses.size) == (1, 3)
}
