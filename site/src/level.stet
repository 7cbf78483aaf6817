// The three levels of difficulty, and which atolls there are.

// `lookahead` is how many later ages it can take to rule out a wrong sinking. `dated` and `typed`
// are the percentages of a core's blocks whose age and whose material can be read.
pub table Level | label: Str | ages: Size | width: Size | lookahead: Size | most_cores: Size
    | dated: Int | typed: Int {
  easy   | "Easy"   | 4 | 11 | 0 | 4 | 55 | 60
  medium | "Medium" | 6 | 13 | 1 | 4 | 30 | 40
  hard   | "Hard"   | 8 | 15 | 2 | 5 | 20 | 35
}

pub const last_number = 999

pub type Number = Int where 1 <= it <= last_number

// The same level and number always give the same puzzle.
pub data Atoll { level: Level, number: Number }

pub const first_atoll = Atoll { level: :easy, number: 1 }

// An atoll's name in addresses and in storage, such as "hard-12".
pub fn Atoll.code(self) -> Text { "{@level.name}-{@number}" }

pub fn Atoll.from_code(code: Str) -> Atoll? {
  (level, some(digits)) = code.cut('-') else return none
  Atoll { level: try Level.from_name(level), number: try Number.of(try digits.to_int()) }
}

// The atoll so many numbers on in the same level, if there's one.
pub fn Atoll.plus(self, steps: Int) -> Atoll? {
  Atoll { level: @level, number: try Number.of(@number + steps) }
}

expect Atoll.from_code("hard-12")?.code() == "hard-12"
expect Atoll.from_code(each("", "hard", "hard-0", "hard-1000", "steep-1", "easy-x")) is none
