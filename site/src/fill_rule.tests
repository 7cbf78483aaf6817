import random
import ./examples { date_all, first_game, settle, spot }
import ./game { Game }
import ./level { Atoll, Level, Number }
import ./model { grown }
import ./puzzle { Place }
import ./setter

test "Fill gives the first reason that applies, and names the leftmost column" {
  var game = first_game()
  expect game.fill() == :no_entry
  game.write_log(1, 2)
  expect game.fill() == :mismatch(2)
  settle(edit game, 1)
  game.write_log(2, 0)
  expect game.fill() == :mismatch(2)
  game.write_log(2, 1)
  expect game.fill() == :mismatch(6)
  settle(edit game, 2)
  game.write_log(3, 3)
  expect game.fill() == :above_todays_sea
}

test "a drilled column doesn't match if it has the age on one block too many" {
  var game = first_game()
  game.write_log(1, 2)
  date_all(edit game, "C1 C2 I3", 1)
  expect game.fill() == :mismatch(8)
  expect game.erase(spot("I3")) is none
  expect game.fill() is none and game.settled() == 1
}

test "a layer stops at the reef's outline" {
  column = Column { floor: 0, stack: Stack([none]), is_drilled: true }
  sight = Sight { columns: [column], log: [2], age: 1, todays_sea: 2 }
  expect sight.filled(column).ages == [1]
}

// The places that the model gives to the oldest unsettled age, if its entry is right.
fn layer_by_model(game: Game, entry: Int) -> List<Place> {
  guess = game.puzzle.history[..game.settled()].map(sinking => Int(sinking)) + [entry]
  game.puzzle.places().filter(place => {
    floor = game.puzzle.floors[place.column]
    grown(floor, guess).get(place.row - floor - 1)?.age == guess.size
  })
}

fn is_drilled(game: Game, place: Place) -> Bool {
  game.puzzle.survey.cores.any(core => core.column == place.column)
}

fn refusal_by_model(game: Game) -> FillRefusal? {
  age = game.settled() + 1
  entry = game.log[age - 1] else return :no_entry
  if game.puzzle.history[age - 1..].sum(it => Int(it)) < entry { return :above_todays_sea }
  wanted = layer_by_model(game, entry)
  for place in game.puzzle.places() {
    if is_drilled(game, place) and (game.age_at(place) == age) != wanted.has(place) {
      return :mismatch(place.column)
    }
  }

  none
}

fn expect_fill_as_model(edit game: Game) {
  before = copy game
  age = before.settled() + 1
  refusal = game.fill()
  expect refusal == refusal_by_model(before)
  if refusal is not none {
    expect game == before
    return
  }

  entry = before.log[age - 1] else panic("no entry")
  wanted = layer_by_model(before, entry)
  for place in game.puzzle.places() {
    kept = if before.age_at(place) == age { none } else { before.age_at(place) }
    expect game.age_at(place) == if wanted.has(place) { some(age) } else { kept }
  }

  expect game.log == before.log
  expect (game.settled() >= age) == (entry == game.puzzle.history[age - 1])
}

// Makes the drilled columns match an entry, as far as their cores allow.
fn match_cores_to(edit game: Game, entry: Int) {
  age = game.settled() + 1
  wanted = layer_by_model(game, entry)
  for place in game.puzzle.places().filter(it => is_drilled(game, it)) {
    if wanted.has(place) {
      _ = game.date(place, age)
    } else if game.age_at(place) == age {
      _ = game.erase(place)
    }
  }
}

test "Fill agrees with the model for every entry in every age, over any scribble" (
  level: Level,
  number: Number,
  seed: u16,
) {
  set_time_limit(2m)
  var game = Game(setter.set(Atoll { level, number }))
  var rng = random.new(seed)
  places = game.puzzle.places()
  for age in 1..=level.ages {
    if game.settled() >= age { continue }
    for _ in 0..rng.below(3) * places.size {
      _ = game.date(places[rng.below(places.size)], rng.between(age, level.ages))
    }

    for later in age + 1..=level.ages { game.write_log(later, Sinking.of(rng.below(6))) }
    truth = game.puzzle.history[age - 1]
    for entry in [0, 1, 2, 3, 4].filter(it => it != truth) + [Int(truth)] {
      game.write_log(age, Sinking.of(entry))
      if game.settled() < age { expect_fill_as_model(edit game) }
      if game.settled() < age { match_cores_to(edit game, entry) }
      if game.settled() < age { expect_fill_as_model(edit game) }
    }

    expect game.settled() >= age
  }
}
