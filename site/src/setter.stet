// Sets a puzzle by drilling cores until every age's sinking can be deduced.
import random { Rng }
import ./growth { rock, sea_level }
import ./island { Island, random_atoll }
import ./level { Atoll, Level }
import ./puzzle { Puzzle }
import ./survey { Core, Sample, Survey }

// With fewer cores, the section looks bare and one column tells the whole story.
const fewest_cores = 3

pub fn set(atoll: Atoll) -> Puzzle {
  // These numbers are README.md's, so that a slip in the levels' table is caught.
  claim (result.history.size, result.lookahead) == match atoll.level {
    :easy => (4, 0)
    :medium => (6, 1)
    :hard => (8, 2)
  }

  level = atoll.level
  var rng = random.stream(level.ages, atoll.number)
  loop {
    island = random_atoll(edit rng, level)
    survey = drill(edit rng, island, level) else continue
    if survey.cores.size < fewest_cores { continue }
    if level.lookahead > 0 and survey.settles(island.history, level.lookahead - 1) { continue }
    cores = survey.cores.sorted_by(core => core.column)
    return Puzzle.of(island.floors, island.history, cores, level.lookahead) else continue
  }
}

// What's still unknown. Fewer open ages is always better, and then fewer rival sinkings.
data Doubt { open_ages: Int, rivals: Int }

Doubt is Ordered

// Returns the cores in the order that they were drilled, or none if the level allows too few.
fn drill(edit rng: Rng, island: Island, level: Level) -> Survey? {
  var survey = Survey { ages: level.ages, sea: sea_level(island.history) }
  while doubt(survey, island, level).open_ages > 0 {
    if survey.cores.size == level.most_cores { return none }
    var trials = List<Core>()
    for column in 0..island.floors.size {
      // Rigs need room, so no two cores are side by side.
      if survey.cores.any(core => (Int(core.column) - column).abs() <= 1) { continue }
      trials.push(trial_core(edit rng, island, column, level))
    }

    // The shuffle breaks ties, so that no side of the island is preferred.
    rng.shuffle(edit trials)
    survey.cores.push(try most_telling(trials, survey, island, level))
  }

  survey
}

// The core that leaves the least doubt, or none if none of them tells anything new.
fn most_telling(trials: [Core], survey: Survey, island: Island, level: Level) -> Core? {
  var best: Core? = none
  var least = doubt(survey, island, level)
  for core in trials {
    left = doubt(Survey { ..survey, cores: copy survey.cores + [core] }, island, level)
    if left < least { (best, least) = (core, left) }
  }

  best
}

fn doubt(survey: Survey, island: Island, level: Level) -> Doubt {
  var total = Doubt { open_ages: 0, rivals: 0 }
  for age in 1..=island.history.size {
    rivals = survey.rivals(island.history, age, level.lookahead).size
    total.rivals += rivals
    if rivals > 0 { total.open_ages += 1 }
  }

  total
}

// Drills a column, and loses much of what comes up.
fn trial_core(edit rng: Rng, island: Island, column: Size, level: Level) -> Core {
  floor = island.floors[column]
  var samples = List<Sample>()
  for block in rock(floor, island.history) {
    age = if rng.below(100) < level.dated { some(block.age) } else { none }
    material = if rng.below(100) < level.typed { some(block.material) } else { none }
    samples.push(Sample { age, material })
  }

  Core { column, floor, samples }
}
