import codec
import sha256 { Sha256 }
import ./level { Number, last_number }
import ./model { can_add_up, fits, grown, sequences, would_leave }

test "of all the histories that there are, only the setter's would leave its cores" {
  puzzle = set(Atoll { level: each(Level.easy, Level.medium, Level.hard), number: each(1, 2, 999) })
  var answers = List<List<Int>>()
  for history in sequences(puzzle.ages()) {
    if history.sum() != puzzle.survey.sea { continue }
    if puzzle.survey.cores.all(core => would_leave(history, core)) { answers.push(history) }
  }

  expect answers == [puzzle.history.map(sinking => Int(sinking))]
  for column, floor in puzzle.floors { expect puzzle.columns[column] == grown(floor, answers[0]) }
}

// All that makes a puzzle, spelled by hand so that renaming a field doesn't change it.
fn spelled(puzzle: Puzzle) -> Text {
  var text = "floors {numbers(puzzle.floors)}; sank {numbers(puzzle.history.map(it => Int(it)))}"
  for core in puzzle.survey.cores {
    text.add("; core {core.column}:")
    for sample in core.samples {
      material = match sample.material {
        some(:coral) => "c"
        some(:sand) => "s"
        none => ""
      }

      text.add(" {sample.age else 0}{material}")
    }
  }

  text + "\n"
}

fn numbers(values: [Int]) -> Text { values.map(value => "{value}").join(" ") }

// Each is a hash of all of a level's puzzles, as they were first published. If one changes, then
// players' saves and links open other puzzles, so mend the code and leave these as they are.
table published(level: Level) -> Str {
  :easy   => "dbfd7eac14399d0f97a1e40519809ad4"
  :medium => "8de3ef8f6c37d4aa8e7912131f442793"
  :hard   => "e962fd958e32a9acec06d7d6ae927b3b"
}

test "every number gives the atoll that it always has, with a few cores that stand apart" {
  set_time_limit(10m)
  level = each(Level.easy, Level.medium, Level.hard)
  var hash = Sha256()
  for number in 1..=last_number {
    puzzle = set(Atoll { level, number })
    cores = puzzle.survey.cores
    expect puzzle.ages() == level.ages and puzzle.floors.size == level.width
    expect Island { floors: puzzle.floors, history: puzzle.history }.is_atoll()
    expect 3 <= cores.size <= level.most_cores
    for at in 1..cores.size { expect cores[at].column > cores[at - 1].column + 1 }
    hash.add(spelled(puzzle))
  }

  expect codec.hex(hash.digest()[..16]) == published(level)
}

test "the setter prefers the column that settles an age, and refuses one that tells nothing" {
  island = Island { floors: [-5, 0, 0], history: [2, 1, 1, 2] }
  survey = Survey { ages: 4, sea: 6 }
  deep = Core { column: 0, floor: -5, samples: [Sample { age: 1 }, Sample { age: 2 }] }
  vague = Core { column: 1, floor: 0, samples: [Sample { material: :coral }] }
  clear = Core { column: 2, floor: 0, samples: [Sample {}, Sample { age: 1 }] }
  expect most_telling([deep, vague, clear], survey, island, :easy) == clear
  expect most_telling([clear, vague, deep], survey, island, :easy) == clear
  expect most_telling([deep, vague], survey, island, :easy) == vague
  expect most_telling([deep], survey, island, :easy) is none
}

// How many ages the cores leave open, and then how many wrong sinkings, looking one age ahead.
fn left_open(history: [Int], cores: [Core]) -> (Int, Int) {
  var ages = 0, sinkings = 0
  for age in 1..=history.size {
    var wrong = Set<Int>()
    for more in sequences(min(2, history.size - age + 1)) {
      start = history[..age - 1] + more
      if more[0] == history[age - 1] or not can_add_up(start, history.size, history.sum()) {
        continue
      }

      if cores.all(core => fits(start, core)) { wrong.add(more[0]) }
    }

    sinkings += wrong.size
    if wrong.size > 0 { ages += 1 }
  }

  (ages, sinkings)
}

test "the setter takes the column that leaves the fewest ages open, and then sinkings" (seed: u16) {
  var rng = random.new(seed)
  island = random_atoll(edit rng, :medium)
  history = island.history.map(sinking => Int(sinking))
  var trials = List<Core>()
  for column in 0..island.floors.size { trials.push(trial_core(edit rng, island, column, :medium)) }
  rng.shuffle(edit trials)
  cores = trials[..rng.below(3)].list()
  best = trials.min_by(core => left_open(history, cores + [core])) else panic("no columns")
  is_new = left_open(history, cores + [best]) != left_open(history, cores)
  survey = Survey { ages: history.size, sea: history.sum(), cores }
  expect most_telling(trials, survey, island, :medium) == if is_new { some(best) } else { none }
}

test "each core tells something new, and drilling stops once every age is settled" (seed: u16) {
  var rng = random.new(seed)
  island = random_atoll(edit rng, :medium)
  survey = drill(edit rng, island, :medium) else return
  expect survey.settles(island.history, 1)
  for count in 0..survey.cores.size {
    before = doubt(Survey { ..survey, cores: survey.cores[..count] }, island, :medium)
    after = doubt(Survey { ..survey, cores: survey.cores[..=count] }, island, :medium)
    expect before.open_ages > 0 and after.rivals < before.rivals
  }
}

test "a puzzle is spelled with its floors, its history and every sample" {
  expect spelled(set(Atoll { level: :easy, number: 1 }))
    == "floors -3 0 0 2 -2 -3 -2 2 1 -2 -3; sank 2 1 0 2; core 2: 0c 0c 2c 4 4; "
      + "core 6: 1s 0 3 0; core 8: 1c 0c 4 0\n"
}
