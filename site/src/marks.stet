// The numbers that are crossed out in the log.
import ./growth { Sinking, most_sinking }

// A number is crossed out if it has either kind of mark. A hint or a miss rules it out, in red. The
// pencil is the player's own, and may be wrong. The page calls the pencil's switch "Cross out".
pub type Mark = pencil | red

pub type Marks { by_number: Map<(Int, Sinking), Mark> = Map() }
  // Nothing removes a red mark, or turns it to pencil.
  claim every method {
    every age: Int, sinking: Sinking {
      if (old self).at(age, sinking) == :red { @at(age, sinking) == :red }
    }
  }

pub fn Marks.new() -> Marks {
  claim every age: Int, sinking: Sinking { result.at(age, sinking) is none }

  Marks {}
}

pub fn Marks.at(self, age: Int, sinking: Sinking) -> Mark? { @by_number.get((age, sinking)) }

// An age's numbers that have either kind of mark.
pub fn Marks.crossed_out(self, age: Int) -> List<Sinking> {
  claim every sinking: Sinking { result.has(sinking) == (@at(age, sinking) is not none) }

  var found = List<Sinking>()
  for sinking in 0..=most_sinking {
    if @at(age, sinking) is not none { found.push(sinking) }
  }

  found
}

pub fn Marks.rule_out(edit self, age: Int, sinking: Sinking) {
  claim @at(age, sinking) == :red
  claim @differs_only_at(old self, age, sinking)

  @by_number[(age, sinking)] = :red
}

// Crosses a number out in pencil, or rubs that out.
pub fn Marks.toggle_pencil(edit self, age: Int, sinking: Sinking) {
  claim (@at(age, sinking) == :pencil) == ((old self).at(age, sinking) is none)
  claim (@at(age, sinking) is none) == ((old self).at(age, sinking) == :pencil)
  claim @differs_only_at(old self, age, sinking)

  match @at(age, sinking) {
    none => @by_number[(age, sinking)] = :pencil
    some(:pencil) => _ = @by_number.swap_remove((age, sinking))
    some(:red) => {}
  }
}

spec fn Marks.differs_only_at(self, before: Marks, age: Int, sinking: Sinking) -> Bool {
  every other_age: Int, other: Sinking {
    (other_age, other) == (age, sinking) or @at(other_age, other) == before.at(other_age, other)
  }
}

test "the pencil comes and goes, and a red mark replaces it for good" {
  var marks = Marks()
  for (age, sinking) in [(1, 3), (1, 0), (2, 1), (1, 1), (1, 1)] {
    marks.toggle_pencil(age, sinking)
  }

  marks.rule_out(1, 3)
  marks.toggle_pencil(1, 3)
  expect marks.at(1, 0) == :pencil and marks.at(1, 1) is none and marks.at(1, 3) == :red
  expect marks.crossed_out(1) == [0, 3] and marks.crossed_out(2) == [1]
}
