// Finds the next step of the reasoning, for the oldest age that isn't settled.
import ./game { Game }
import ./growth { Block, Sinking, most_sinking, rock, sea_level, top }
import ./puzzle { Place, Puzzle }

pub type Hint =
  | rule_out(sinking: Sinking, objection: Objection)
  | only_one_left(sinking: Sinking)
  // A column that's painted wrongly, how deep it was, and the blocks that need changing.
  | column(column: Size, depth: Int, mistakes: List<Place>)

pub type Objection =
  | above_todays_sea
  | short_of_todays_sea
  // What this sinking would have left where a core shows something else.
  | sample(place: Place, would_be: Block?)
  // However so many more ages went, they'd contradict one of these samples or today's sea.
  | later(ages: Size, places: List<Place>)

// `crossed_out` has the sinkings that earlier hints have ruled out for this age.
pub fn next_hint(game: Game, crossed_out: [Sinking]) -> Hint? {
  if game.is_solved() { return none }
  age = game.settled() + 1
  truth = game.puzzle.history[age - 1]
  if game.log[age - 1] is some(logged) {
    if logged == truth { return wrong_column(game, age) }
    return :rule_out(logged, objection(game.puzzle, age, logged))
  }

  for sinking in 0..=most_sinking {
    if sinking != truth and not crossed_out.has(sinking) {
      return :rule_out(sinking, objection(game.puzzle, age, sinking))
    }
  }

  :only_one_left(truth)
}

// The blocks that a hint is about.
pub fn Hint.places(self) -> List<Place> {
  match self {
    :rule_out(_, :sample(place, _)) => [place]
    :rule_out(_, :later(_, places)) | :column(_, _, places) => places
    else => []
  }
}

// The simplest reason why a sinking is wrong, given the true ages before it.
fn objection(puzzle: Puzzle, age: Size, sinking: Sinking) -> Objection {
  start = puzzle.history[..age - 1] + [sinking]
  if sea_level(start) > puzzle.survey.sea { return :above_todays_sea }
  if not puzzle.survey.can_reach_sea(start) { return :short_of_todays_sea }
  if first_clash(puzzle, start) is some(place) {
    return :sample(place, rock(puzzle.floors[place.column], start).get(puzzle.position(place)))
  }

  for ages in 1..=puzzle.lookahead {
    if not puzzle.survey.allows(start, ages) {
      return :later(ages, Set.of(clashes_within(puzzle, start, ages)).keys())
    }
  }

  panic("the setter left a sinking that can't be ruled out")
}

fn first_clash(puzzle: Puzzle, start: [Sinking]) -> Place? {
  for core in puzzle.survey.cores {
    if core.first_clash(start) is some(at) { return puzzle.place(core.column, at) }
  }

  none
}

// The samples that stop the ways in which `start` could go on.
fn clashes_within(puzzle: Puzzle, start: [Sinking], ages: Size) -> List<Place> {
  if not puzzle.survey.can_reach_sea(start) { return [] }
  if first_clash(puzzle, start) is some(place) { return [place] }
  if ages == 0 { return [] }
  var places = List<Place>()
  for next in 0..=most_sinking {
    places.extend(clashes_within(puzzle, start + [next], ages - 1))
  }

  places
}

fn wrong_column(game: Game, age: Size) -> Hint? {
  puzzle = game.puzzle
  wrong = puzzle.places()
    .filter(place => (game.age_at(place) == age) != (puzzle.block(place)?.age == age))
  column = (try wrong.first()).column
  depth = sea_level(puzzle.history[..age]) - top(puzzle.floors[column], puzzle.history[..age - 1])
  :column(column, depth, wrong.filter(place => place.column == column))
}
