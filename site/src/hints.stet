// Finds the next step of the reasoning, for the oldest age that isn't settled.
import ./game { Game, settled_rock_is_right }
import ./growth { Block, Sinking, most_sinking, rock, rock_rule, sea_level, top }
import ./puzzle { Place, Puzzle }
import ./survey { Survey, contradicts, fits_core, is_ruled_out, is_within_reach }

pub type Hint =
  | rule_out(sinking: Sinking, objection: Objection)
  | only_one_left(sinking: Sinking)
  // A column that's painted wrongly, how deep it was, and the blocks that need changing.
  | column(column: Size, depth: Int, mistakes: List<Place>)

pub type Objection =
  | above_todays_sea
  | short_of_todays_sea
  // What this sinking would have left where a core shows something else.
  | sample(place: Place, would_be: Block?)
  // However so many more ages went, they'd contradict one of these samples or today's sea.
  | later(ages: Size, places: List<Place>)

// Whether all that a hint says is so.
pub spec fn Hint.is_true(self, game: Game) -> Bool {
  age = game.settled() + 1
  history = game.puzzle.history
  age <= history.size and match self {
    :rule_out(sinking, objection) =>
      sinking != history[age - 1] and objection.holds(game.puzzle, history[..age - 1] + [sinking])
    :only_one_left(sinking) => sinking == history[age - 1]
    :column(column, depth, mistakes) => column < game.puzzle.floors.size
      and depth == depth_in(age, game.puzzle.floors[column], history)
      and every place: Place {
        mistakes.has(place) == (place.column == column and is_mistaken(game, place, age))
      }
  }
}

// Whether an objection is a true reason against the last sinking of `start`.
pub spec fn Objection.holds(self, puzzle: Puzzle, start: [Sinking]) -> Bool {
  age = start.size
  ages_left = puzzle.history.size - age
  match self {
    :above_todays_sea => sea_level(start) > sea_level(puzzle.history)
    :short_of_todays_sea => sea_level(start) + most_sinking * ages_left < sea_level(puzzle.history)
    :sample(place, would_be) => would_be == puzzle.block_after(start, place)
      and is_clash(puzzle, start, place)
      and if would_be is some(block) {
        block.age == age
      } else {
        puzzle.drilled_at(place).age == age
      }
    :later(ages, places) =>
      1 <= ages <= min(puzzle.lookahead, ages_left) and stops_every_way(puzzle, start, ages, places)
  }
}

spec fn is_clash(puzzle: Puzzle, start: [Sinking], place: Place) -> Bool {
  contradicts(puzzle.drilled_at(place), puzzle.block_after(start, place), start.size)
}

// However `start` goes on for so many ages, it loses today's sea or clashes at one of the places.
spec fn stops_every_way(puzzle: Puzzle, start: [Sinking], ages: Size, places: [Place]) -> Bool {
  every longer: List<Sinking> {
    if start.is_prefix_of(longer)
        and longer.size == start.size + ages
        and is_within_reach(longer, puzzle.survey) {
      any place in places { is_clash(puzzle, longer, place) }
    }
  }
}

spec fn depth_in(age: Int, floor: Int, history: [Sinking]) -> Int {
  if not 1 <= age <= history.size { return 0 }
  sea_level(history[..age]) - floor - rock_rule(floor, history[..age - 1]).size
}

// Whether a block lacks this age's label and should have it, or has it and shouldn't.
spec fn is_mistaken(game: Game, place: Place, age: Int) -> Bool {
  (game.label_at(place) == age) != (game.puzzle.true_block(place)?.age == age)
}

// Whether a hint gets the player further. It takes up a wrong entry in the log, crosses out a new
// sinking, gives the last one left, or rings blocks of which the lowest can be put right at once.
pub spec fn Hint.leads_on(self, game: Game, crossed_out: [Sinking]) -> Bool {
  age = game.settled() + 1
  logged = game.log.get(age - 1) else return false
  match self {
    :rule_out(sinking, _) => logged == sinking or logged is none and not crossed_out.has(sinking)
    :only_one_left(sinking) => logged is none
      and every other: Sinking { other == sinking or crossed_out.has(other) }
    :column(_, _, mistakes) => logged == game.puzzle.history[age - 1]
      and not mistakes.is_empty()
      and every place in mistakes {
        if every other in mistakes { place.row <= other.row } { can_mend(game, place, age) }
      }
  }
}

spec fn can_mend(game: Game, place: Place, age: Int) -> Bool {
  if game.label_at(place) == age { game.can_change(place) } else { game.can_date(place, age) }
}

// `crossed_out` has this age's marked sinkings. The player's pencil may have put the truth among
// them, so the one that's left can't be taken for the answer.
pub fn next_hint(game: Game, crossed_out: [Sinking]) -> Hint? {
  // The functions that are let off would overflow on an island some 2^63 blocks deep.
  claim never panics except [
    "deep recursion",
    rock,
    depth_of,
    Puzzle.position,
    Survey.can_reach_sea,
  ]
  claim terminates
  claim (result is none) == game.is_solved()
  claim if result is some(hint) { hint.is_true(game) }
  claim if result is some(hint) { hint.leads_on(game, crossed_out) }

  if game.is_solved() { return none }
  age = game.settled() + 1
  truth = game.puzzle.history[age - 1]
  if game.log[age - 1] is some(logged) {
    if logged == truth { return wrong_column(game, age) }
    return :rule_out(logged, objection(game.puzzle, age, logged))
  }

  for sinking in 0..=most_sinking {
    if sinking != truth and not crossed_out.has(sinking) {
      return :rule_out(sinking, objection(game.puzzle, age, sinking))
    }
  }

  :only_one_left(truth)
}

// The blocks that a hint is about.
pub fn Hint.places(self) -> List<Place> {
  match self {
    :rule_out(_, :sample(place, _)) => [place]
    :rule_out(_, :later(_, places)) | :column(_, _, places) => places
    else => []
  }
}

// What's left of a column's hint that was true of `before`, once a move has led to `after`.
pub fn Hint.after_move(self, before: Game, after: Game) -> Hint? {
  spec age = before.settled() + 1

  // It stays just when the move only put ringed blocks right, and some are still wrong.
  claim (result is not none)
    == (self is :column(_, _, ringed)
      and only_mends(ringed, before, after)
      and any place in ringed { is_mistaken(after, place, age) })
  claim if result is some(rest) {
    self is :column(column, depth, _)
      and rest is :column(same_column, same_depth, _)
      and (same_column, same_depth) == (column, depth)
  }

  // The player is never left with a ring on a right block, or none on a wrong one in its column.
  claim if identical(after.puzzle, before.puzzle) and @is_true(before) and result is some(rest) {
    rest.is_true(after)
  }

  :column(column, depth, ringed) = self else return none
  if after.log != before.log or after.settled() != before.settled() { return none }
  left = ringed.filter(place => is_wrong(after, place, before.settled() + 1))
  changed = after.puzzle.places().filter(place => after.age_at(place) != before.age_at(place))
  if left.is_empty() or changed.any(place => not ringed.has(place) or left.has(place)) {
    return none
  }

  :column(column, depth, left)
}

// Undo can take an age's label off a block by bringing back an older one, which mends nothing.
spec fn only_mends(ringed: [Place], before: Game, after: Game) -> Bool {
  after.log == before.log and after.settled() == before.settled() and every place: Place {
    if after.puzzle.true_block(place) is not none
        and after.label_at(place) != before.label_at(place) {
      ringed.has(place) and not is_mistaken(after, place, before.settled() + 1)
    }
  }
}

fn is_wrong(game: Game, place: Place, age: Int) -> Bool {
  (game.age_at(place) == age) != (game.puzzle.block(place)?.age == age)
}

// The simplest reason why a sinking is wrong, given the true ages before it.
fn objection(puzzle: Puzzle, age: Size, sinking: Sinking) -> Objection {
  proved require 1 <= age <= puzzle.history.size and sinking != puzzle.history[age - 1]
  claim result.holds(puzzle, puzzle.history[..age - 1] + [sinking])

  start = puzzle.history[..age - 1] + [sinking]
  if sea_level(start) > puzzle.survey.sea { return :above_todays_sea }
  if not puzzle.survey.can_reach_sea(start) { return :short_of_todays_sea }
  if first_clash(puzzle, start) is some(place) {
    proof only_the_guess_clashes(puzzle, age, sinking, place)
    return :sample(place, rock(puzzle.floors[place.column], start).get(puzzle.position(place)))
  }

  for ages in 1..=puzzle.lookahead {
    invariant not is_ruled_out(start, puzzle.survey, ages - 1)

    if not puzzle.survey.allows(start, ages) {
      return :later(ages, Set.of(clashes_within(puzzle, start, ages)).keys())
    }
  }

  panic("the setter left a sinking that can't be ruled out")
}

fn first_clash(puzzle: Puzzle, start: [Sinking]) -> Place? {
  claim (result is none) == every core in puzzle.survey.cores { fits_core(start, core) }
  claim if result is some(place) { is_clash(puzzle, start, place) }

  for core in puzzle.survey.cores {
    if core.first_clash(start) is some(at) { return puzzle.place(core.column, at) }
  }

  none
}

// The samples that stop the ways in which `start` could go on.
fn clashes_within(puzzle: Puzzle, start: [Sinking], ages: Size) -> List<Place> {
  claim if start.size + ages <= puzzle.history.size and is_ruled_out(start, puzzle.survey, ages) {
    stops_every_way(puzzle, start, ages, result)
  }

  if not puzzle.survey.can_reach_sea(start) { return [] }
  if first_clash(puzzle, start) is some(place) {
    prove every longer: List<Sinking> {
      if start.is_prefix_of(longer) { is_clash(puzzle, longer, place) }
    } by {
      clashes_last(puzzle, start, longer, place)
    }

    return [place]
  }

  if ages == 0 { return [] }
  var places = List<Place>()
  for next in 0..=most_sinking {
    places.extend(clashes_within(puzzle, start + [next], ages - 1))
  }

  places
}

fn wrong_column(game: Game, age: Size) -> Hint? {
  proved require age == game.settled() + 1 and age <= game.log.size
  proved require game.log[age - 1] == game.puzzle.history[age - 1]
  claim result is some(:column(_, _, _))
  claim if result is some(hint) { hint.is_true(game) and hint.leads_on(game, []) }

  prove any place: Place { is_mistaken(game, place, age) } by { some_block_is_mistaken(game) }

  puzzle = game.puzzle
  wrong = puzzle.places().filter(place => is_wrong(game, place, age))
  column = (try wrong.first()).column
  mistakes = wrong.filter(place => place.column == column)
  prove every place in mistakes {
    if every other in mistakes { place.row <= other.row } { can_mend(game, place, age) }
  } by {
    lowest_mistake_can_be_mended(game, place)
  }

  :column(column, depth_of(puzzle, column, age), mistakes)
}

// How far under water a column's top was, once the island had sunk in an age.
fn depth_of(puzzle: Puzzle, column: Size, age: Size) -> Int {
  proved require column < puzzle.floors.size and 1 <= age <= puzzle.history.size

  sea_level(puzzle.history[..age]) - top(puzzle.floors[column], puzzle.history[..age - 1])
}

// Later ages can't mend a clash.
proof fn clashes_last(puzzle: Puzzle, start: [Sinking], longer: [Sinking], place: Place) {
  require start.is_prefix_of(longer) and is_clash(puzzle, start, place)
  claim is_clash(puzzle, longer, place)

  // The block at the place stays as it is, or else is added too late for its sample.
  growth.later_ages_only_add(puzzle.floors[place.column], longer, start)
}

// The true ages clash with nothing, so a clash after one more is about that age's own rock.
proof fn only_the_guess_clashes(puzzle: Puzzle, age: Size, sinking: Sinking, place: Place) {
  require 1 <= age <= puzzle.history.size

  spec known = puzzle.history[..age - 1]

  require is_clash(puzzle, known + [sinking], place)

  claim if puzzle.block_after(known + [sinking], place) is some(block) {
    block.age == age
  } else {
    puzzle.drilled_at(place).age == age
  }

  if is_clash(puzzle, known, place) { clashes_last(puzzle, known, puzzle.history, place) }

  // The guess leaves the known rock as it was, and adds only its own.
  growth.later_ages_only_add(puzzle.floors[place.column], known + [sinking], known)
}

// An age that has the right sinking is only unsettled if it has a wrong block.
proof fn some_block_is_mistaken(game: Game) {
  spec age = game.settled() + 1

  require age <= game.log.size and game.log[age - 1] == game.puzzle.history[age - 1]

  claim any place: Place { is_mistaken(game, place, age) }

  prove if every place: Place { not is_mistaken(game, place, age) } { game.has_right(age) } by {
    prove every column, blocks in game.puzzle.columns {
      every at, block in blocks { (game.stacks[column].ages[at] == age) == (block.age == age) }
    } by {
      prove not is_mistaken(game, Place { column, row: game.puzzle.floors[column] + at + 1 }, age)
    }
  }
}

// All that's under a column's lowest mistake is right, so nothing there is in the way.
proof fn lowest_mistake_can_be_mended(game: Game, place: Place) {
  spec age = game.settled() + 1

  require age <= game.log.size and is_mistaken(game, place, age)
  require every other: Place {
    if other.column == place.column and other.row < place.row { not is_mistaken(game, other, age) }
  }

  claim can_mend(game, place, age)

  settled_rock_is_right(game, place)
  spec floor = game.puzzle.floors[place.column]
  prove every at, label in game.stacks[place.column].ages {
    if game.label_at(place) != age and label is some(its) {
      (floor + at + 1 >= place.row or its <= age) and (floor + at + 1 <= place.row or its >= age)
    }
  } by {
    spec other = Place { column: place.column, row: floor + at + 1 }
    settled_rock_is_right(game, other)
  }
}
