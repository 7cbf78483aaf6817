// What the player's log adds up to, and where the sea stood in each age if it's right.
import ./growth { Sinking }

// The ages whose sea stood at the top of one row. Age 0 stands for the first sea.
pub data OldSea { key row: Int, ages: List<Int> }

// The row that an age's sea reached. It's counted up from the first sea if the log has every
// age so far, and otherwise down from today's if the log has every later one. A mistaken log can
// put it above today's sea or below the first, and then it's none too.
pub fn logged_sea(log: [Sinking?], today: Int, age: Size) -> Int? {
  require age <= log.size

  if log[..age].has(none) and log[age..].has(none) { return none }
  row = if log[..age].has(none) {
    today - logged_total(log[age..])
  } else {
    logged_total(log[..age])
  }

  if 0 <= row <= today { row } else { none }
}

pub fn logged_total(log: [Sinking?]) -> Int { log.sum(entry => Int(entry else 0)) }

pub fn old_seas(log: [Sinking?], today: Int) -> List<OldSea> {
  var found = List<OldSea>()
  for row in 0..=today {
    var ages = List<Int>()
    for age in 0..=log.size {
      if logged_sea(log, today, age) == row { ages.push(age) }
    }

    if not ages.is_empty() { found.push(OldSea { row, ages }) }
  }

  found
}

expect old_seas([none, none], 4) == [OldSea { row: 0, ages: [0] }, OldSea { row: 4, ages: [2] }]
expect old_seas([3, 3], 4) == [OldSea { row: 0, ages: [0] }, OldSea { row: 3, ages: [1] }]

test "seas are counted from both ends, and those of a still age share a row" {
  found = old_seas([2, 0, none, none, 1], 7).map(sea => "{sea.row}: {sea.ages}")
  expect found == ["0: [0]", "2: [1, 2]", "6: [4]", "7: [5]"]
}
