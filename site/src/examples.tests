// The first easy atoll, which many tests play. It sank 2, 1, 0 and 2 blocks. Here `c` is coral,
// `.` is sand and `##` is the volcano, and the brackets have what the three cores show.
//
//   row   A   B   C   D   E   F   G   H   I   J   K
//     5       4c [4 ] 4c              4c [  ]
//     4       4c [4 ] 4c              4c [4 ]
//     3       2c [2c] 2c              2c [ c]
//     2       1c [ c] ##  4.     [  ] ## [1c] 4.
//     1   4.  1c [ c] ##  3.  4. [3 ] ##  ##  3.  4.
//     0   3.  ##  ##  ##  2.  3. [  ] ##  ##  2.  3.
//    -1   2.  ##  ##  ##  1.  2. [1.] ##  ##  1.  2.
//    -2   1.  ##  ##  ##  ##  1.  ##  ##  ##  ##  1.
import ./game { Game }
import ./level { Atoll }
import ./puzzle { Place }
import ./setter

// The blocks of each age, copied by hand from the picture.
pub const blocks_by_age: List<Text> = [
  "A-2 B1 B2 C1 C2 E-1 F-2 G-1 I2 J-1 K-2",
  "A-1 B3 C3 D3 E0 F-1 G0 H3 I3 J0 K-1",
  "A0 E1 F0 G1 J1 K0",
  "A1 B4 B5 C4 C5 D4 D5 E2 F1 G2 H4 H5 I4 I5 J2 K1",
]

pub fn first_game() -> Game { Game(setter.set(Atoll { level: :easy, number: 1 })) }

// Reads a place such as "C2" or "A-1".
pub fn spot(name: Str) -> Place {
  Place { column: Int(name[0] - 'A'), row: name[1..].to_int() else panic("{name} has no row") }
}

pub fn date_all(edit game: Game, names: Str, age: Int) {
  for name in names.words() { expect game.date(spot(name), age) is none }
}

pub fn settle(edit game: Game, age: Int) {
  game.write_log(age, game.puzzle.history[age - 1])
  date_all(edit game, blocks_by_age[age - 1], age)
}
