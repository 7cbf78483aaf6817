// The first easy atoll, which many tests play. Here `c` is coral, `.` is sand and `##` is the
// volcano, and the brackets have what the three cores show.
//
//   row   A   B   C   D   E   F   G   H   I   J   K
//     5       4c [4 ] 4c              4c [  ]
//     4       4c [4 ] 4c              4c [4 ]
//     3       2c [2c] 2c              2c [ c]
//     2       1c [ c] ##  4.     [  ] ## [1c] 4.
//     1   4.  1c [ c] ##  3.  4. [3 ] ##  ##  3.  4.
//     0   3.  ##  ##  ##  2.  3. [  ] ##  ##  2.  3.
//    -1   2.  ##  ##  ##  1.  2. [1.] ##  ##  1.  2.
//    -2   1.  ##  ##  ##  ##  1.  ##  ##  ##  ##  1.
import ./game { Game }
import ./level { Atoll }
import ./puzzle { Place }
import ./setter

// How far it sank in each age.
pub const first_history: List<Int> = [2, 1, 0, 2]

// The blocks of each age, copied by hand from the picture.
pub const blocks_by_age: List<Text> = [
  "A-2 B1 B2 C1 C2 E-1 F-2 G-1 I2 J-1 K-2",
  "A-1 B3 C3 D3 E0 F-1 G0 H3 I3 J0 K-1",
  "A0 E1 F0 G1 J1 K0",
  "A1 B4 B5 C4 C5 D4 D5 E2 F1 G2 H4 H5 I4 I5 J2 K1",
]

// Those of them that are in a core with no date, which have to be painted before Fill.
pub const core_blocks_by_age: List<Text> = ["C1 C2", "G0 I3", "", "G2 I5"]

pub fn first_game() -> Game { Game(setter.set(Atoll { level: :easy, number: 1 })) }

// Reads a place such as "C2" or "A-1".
pub fn spot(name: Str) -> Place {
  Place { column: Int(name[0] - 'A'), row: name[1..].to_int() else panic("{name} has no row") }
}

pub fn date_all(edit game: Game, names: Str, age: Int) {
  for name in names.words() { expect game.date(spot(name), age) is none }
}

// Gives an age of the first atoll its sinking, and its blocks from the picture.
pub fn settle(edit game: Game, age: Int) {
  game.write_log(age, game.puzzle.history[age - 1])
  date_all(edit game, blocks_by_age[age - 1], age)
}

pub fn first_game_settled_to(last_age: Int) -> Game {
  var game = first_game()
  for age in 1..=last_age { settle(edit game, age) }
  game
}

// Settles an age of an atoll that has no picture, by looking at its answer.
pub fn copy_answer(edit game: Game, age: Int) {
  puzzle = copy game.puzzle
  game.write_log(age, puzzle.history[age - 1])
  for place in puzzle.places() {
    if puzzle.block(place)?.age == age { expect game.date(place, age) is none }
  }
}
