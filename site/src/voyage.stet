// Which atolls the player has solved, and where they were last.
import json { Json }
import storage
import ./level { Atoll, Level, first_atoll, last_number }

// Each atoll is kept as its code.
data Voyage { solved: List<Text> = [], last: Text = "" }

Voyage is Json

live voyage = storage.slot("voyage", Voyage {})

pub fn last_visited() -> Atoll { Atoll.from_code(@voyage.value.last) else first_atoll }

pub fn has_solved(atoll: Atoll) -> Bool { @voyage.value.solved.has(atoll.code()) }

pub fn first_unsolved(level: Level) -> Atoll {
  for number in 1..=last_number {
    if not has_solved(Atoll { level, number }) { return Atoll { level, number } }
  }

  Atoll { level, number: 1 }
}

pub fn visit(atoll: Atoll) { @voyage.change(it => it.last = atoll.code()) }

pub fn record_solved(atoll: Atoll) {
  @voyage.change(it => if not it.solved.has(atoll.code()) { it.solved.push(atoll.code()) })
}

pub fn address(atoll: Atoll) -> Href { "?atoll={atoll.code()}" }
