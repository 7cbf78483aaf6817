// Where the sea stood in each age, if the player's log is right.
import ./growth { Sinking }

// The ages whose sea stood at the top of one row. Age 0 stands for the first sea.
pub data SeaMark { key row: Int, ages: List<Int> }

// The sea's level at the end of an age. It's counted up from the first sea if the log has every
// age so far, and otherwise down from today's if the log has every later one. A mistaken log can
// put it above today's sea or below the first, and then it's none too.
pub fn logged_level(log: [Sinking?], today: Int, age: Size) -> Int? {
  require age <= log.size

  if log[..age].has(none) and log[age..].has(none) { return none }
  level = if log[..age].has(none) {
    today - logged_total(log[age..])
  } else {
    logged_total(log[..age])
  }

  if 0 <= level <= today { level } else { none }
}

pub fn logged_total(log: [Sinking?]) -> Int { log.sum(entry => Int(entry else 0)) }

pub fn marks(log: [Sinking?], today: Int) -> List<SeaMark> {
  var found = List<SeaMark>()
  for row in 0..=today {
    var ages = List<Int>()
    for age in 0..=log.size {
      if logged_level(log, today, age) == row { ages.push(age) }
    }

    if not ages.is_empty() { found.push(SeaMark { row, ages }) }
  }

  found
}

expect marks([none, none], 4) == [SeaMark { row: 0, ages: [0] }, SeaMark { row: 4, ages: [2] }]
expect marks([3, 3], 4) == [SeaMark { row: 0, ages: [0] }, SeaMark { row: 3, ages: [1] }]

test "seas are counted from both ends, and those of a still age share a mark" {
  found = marks([2, 0, none, none, 1], 7).map(mark => "{mark.row}: {mark.ages}")
  expect found == ["0: [0]", "2: [1, 2]", "6: [4]", "7: [5]"]
}
