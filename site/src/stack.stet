// The ages that one column's blocks have been labeled with, from the bottom up.

pub type Stack { pub readonly ages: List<Int?> }
  // Younger rock never lies under older rock, even in a guess.
  claim every upper in 0..@ages.size {
    every lower in 0..upper { are_in_order(@ages[lower], @ages[upper]) }
  }

pub spec fn are_in_order(lower: Int?, upper: Int?) -> Bool {
  if lower is some(below) and upper is some(above) { below <= above } else { true }
}

pub fn Stack.new(take ages: List<Int?>) -> Stack {
  proved require every upper in 0..ages.size {
    every lower in 0..upper { are_in_order(ages[lower], ages[upper]) }
  }

  claim result.ages == ages

  Stack { ages }
}

// The position of a block that keeps the one at `at` from being of this age: a younger one under
// it, or an older one over it.
pub fn Stack.obstacle(self, at: Size, age: Int) -> Size? {
  claim (result is none) == every other in 0..@ages.size {
    (other >= at or are_in_order(@ages[other], age))
      and (other <= at or are_in_order(age, @ages[other]))
  }

  claim if result is some(other) {
    other < @ages.size
      and (other < at and not are_in_order(@ages[other], age)
        or other > at and not are_in_order(age, @ages[other]))
  }

  for other, label in @ages {
    if label is some(its_age) and (other < at and its_age > age or other > at and its_age < age) {
      return other
    }
  }

  none
}

// Does nothing if there's an obstacle.
pub fn Stack.label(edit self, at: Size, age: Int) {
  require at < @ages.size
  claim if (old self).obstacle(at, age) is none {
    @ages == (old @ages).with_item_at(at, age)
  } else {
    identical(self, old self)
  }

  if @obstacle(at, age) is none { @ages[at] = age }
}

pub fn Stack.erase(edit self, at: Size) {
  require at < @ages.size
  claim @ages == (old @ages).with_item_at(at, none)

  @ages[at] = none
}

// How many blocks there are, up to the highest that's labeled as older than an age.
pub fn Stack.height_before(self, age: Int) -> Size {
  claim result <= @ages.size
  claim result == 0 or @ages[result - 1] is some(its_age) and its_age < age
  claim every at in result..@ages.size { are_in_order(age, @ages[at]) }

  highest = @ages.find_last_where(label => label is some(its_age) and its_age < age) else return 0
  highest + 1
}

// Gives an age to so many blocks above the older ones, or as many as there are, and to no others.
pub fn Stack.with_layer(self, age: Int, thickness: Size) -> Stack {
  bottom = @height_before(age)
  Stack(List.filled_by(@ages.size, at => {
    if bottom <= at < bottom + thickness { return some(age) }
    if @ages[at] == age { none } else { @ages[at] }
  }))
}
