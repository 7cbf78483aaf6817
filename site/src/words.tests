// Reads the page's sentences as a player would, and checks what they say against the plain model.
import random
import ./examples { copy_answer, spot }
import ./growth { Sinking }
import ./hints { next_hint }
import ./level { Atoll, Level, Number }
import ./marks { Marks }
import ./model { can_add_up, goes_against, grown, sequences }
import ./setter
import ./survey { Core }

type Move = paint(block: u8, age: u8) | erase(block: u8) | log(age: u8, sinking: Sinking?)

test "from any mess of labels, log and pencil, the hints' sentences are true and lead to the answer" (
  level: Level,
  number: Number,
  moves: List<Move>,
  seed: u16,
) {
  set_time_limit(2m)
  var game = Game(setter.set(Atoll { level, number }))
  places = game.puzzle.places()

  // Generated lists are short, so most of the mess comes from a scribble over the whole section.
  var rng = random.new(seed)
  for _ in 0..rng.below(3) * places.size {
    _ = game.date(places[rng.below(places.size)], rng.between(1, level.ages))
  }

  for age in 1..=level.ages { game.write_log(age, Sinking.of(rng.below(6))) }
  for move in moves {
    match move {
      :paint(block, age) => _ = game.date(places[block % places.size], age % level.ages + 1)
      :erase(block) => _ = game.erase(places[block % places.size])
      :log(age, sinking) => game.write_log(age % level.ages + 1, sinking)
    }
  }

  // The pencil crosses out the answer as often as any other number.
  var marks = Marks()
  for _ in 0..rng.below(3) * 2 * level.ages {
    marks.toggle_pencil(rng.between(1, level.ages), Sinking(rng.below(4)))
  }

  follow_hints(edit game, edit marks)
  expect game.is_solved()
}

test "whatever is logged for the open age, the next step names its sea's row or says it's too high" (
  level: Level,
  number: Number,
  later_entry: Sinking?,
) {
  set_time_limit(2m)
  var game = Game(setter.set(Atoll { level, number }))
  puzzle = copy game.puzzle
  rows = puzzle.places().map(place => place.row)
  var known = 0
  for age in 1..=level.ages {
    for later in age + 1..=level.ages { game.write_log(later, later_entry) }
    for sinking in 0..=3 {
      var guess = copy game
      guess.write_log(age, sinking)
      if guess.settled() >= age { continue }
      text = next_step(guess)
      if rows.has(known + sinking) {
        expect number_after(text, "sea of age ") == age
        expect number_after(text, "top of row ") == known + sinking
      } else {
        expect text
          == "By your log, the sea of age {age} would be above today's. Choose a smaller sinking."
      }
    }

    for later in age + 1..=level.ages { game.write_log(later, none) }
    copy_answer(edit game, age)
    known += puzzle.history[age - 1]
  }
}

fn Speech.whole(self) -> Text { "{@lead} {@rest}" }

// This counts letters, and window.tests measures the longest sentences on the page.
fn has_room_for(text: Str) -> Bool { text.char_count() <= longest.whole().char_count() }

// Hard no. 113 has the longest hint of any atoll.
test "no hint, next step or step of a replay is longer than the coach has room for" {
  var game = Game(setter.set(Atoll { level: each(Level.all), number: each(1, 113) }))
  for age in 0..=game.puzzle.ages() { expect has_room_for(about_age(game.puzzle, age).whole()) }
  for age in 1..=game.puzzle.ages() {
    for entry in 0..=4 {
      var guess = copy game
      guess.write_log(age, Sinking.of(entry))
      expect has_room_for(about_game(guess, true).whole())
      if next_hint(guess, []) is some(hint) { expect has_room_for(about_hint(hint, guess)) }
    }

    copy_answer(edit game, age)
  }

  expect game.is_solved() and has_room_for(about_game(game, true).whole())
}

test "no refusal or miss is longer than the coach has room for" {
  place = spot("M-4")
  notice = each(
    refusal_notice(:dated_by_core(8)),
    refusal_notice(:settled(8)),
    refusal_notice(:younger_below(place)),
    refusal_notice(:older_above(place)),
    some(fill_refusal_notice(:no_entry, 8)),
    some(fill_refusal_notice(:above_todays_sea, 8)),
    some(fill_refusal_notice(:mismatch(place.column), 8)),
    some(miss_notice(8, 3)),
  )
  expect notice is some(it) and has_room_for(it.text)
}

// Does only what the sentences and the rings say. An age takes at most four hints for its sinking,
// and one for each column.
fn follow_hints(edit game: Game, edit marks: Marks) {
  for _ in 0..game.puzzle.ages() * (4 + game.puzzle.floors.size) {
    age = game.settled() + 1
    hint = next_hint(game, marks.crossed_out(age)) else return
    text = about_hint(hint, game)
    expect has_room_for(text)
    known = game.puzzle.history[..age - 1].map(sinking => Int(sinking))
    expect number_after(text.lower_ascii(), "in age ") == age
    if text.starts_with("The island can't") {
      sinking = number_after(text, "have sunk ")
      check_objection(text, hint.places(), game.puzzle, known + [sinking])
      marks.rule_out(age, sinking)
      game.write_log(age, none)
    } else if text.starts_with("That leaves one answer") {
      expect number_after(text, "island sank ") == game.puzzle.history[age - 1]
      game.write_log(age, number_after(text, "island sank "))
    } else {
      repaint(edit game, text, hint.places(), known)
    }
  }
}

fn check_objection(text: Str, ringed: [Place], puzzle: Puzzle, start: [Int]) {
  total = puzzle.history.sum(sinking => Int(sinking))
  if text.contains("make more than") {
    expect start.sum() > total and number_after(text, "more than the ") == total
  } else if text.contains("never add up") {
    expect start.sum() < total and not can_add_up(start, puzzle.ages(), total)
    expect number_after(text, "add up to ") == total
  } else if text.contains("stop short") {
    expect ringed == [spot(word_after(text, "short of "))]
    (core, at) = in_core(puzzle, ringed[0])
    expect grown(core.floor, start).size <= at and core.samples[at].age == start.size
  } else if text.contains("but a core shows") {
    name = word_after(text, "would make ")
    expect ringed == [spot(name)]
    (core, at) = in_core(puzzle, ringed[0])
    (block, sample) = (grown(core.floor, start)[at], core.samples[at])
    expect goes_against(start, core, at)
    expect text.contains("{name} {block.material.name} of age {block.age}, but")
    dated = if sample.age is some(age) { " of age {age}" } else { "" }
    expect text.ends_with("shows {sample.material?.name else "rock"}{dated}.")
  } else {
    expect number_after(text, "add up to ") == total
    check_looking_ahead(text, ringed, puzzle, start)
  }
}

fn check_looking_ahead(text: Str, ringed: [Place], puzzle: Puzzle, start: [Int]) {
  next = start.size + 1
  ahead = if text.contains("for age {next}:") { 1 } else { 2 }
  expect ahead == 1 or text.contains("for ages {next} to {next + 1}:")
  expect ahead <= puzzle.lookahead and start.size + ahead <= puzzle.ages()
  names = after(text, "would contradict ").replace(".", "").split_text(" or ").list()
  expect ringed == names.map(name => spot(name))
  for more in sequences(ahead) {
    if not can_add_up(start + more, puzzle.ages(), puzzle.survey.sea) { continue }
    expect ringed.any(place => {
      (core, at) = in_core(puzzle, place)
      goes_against(start + more, core, at)
    })
  }
}

// Works out a column's layer from the sentence, and changes the ringed blocks to match.
fn repaint(edit game: Game, text: Str, ringed: [Place], known: [Int]) {
  age = known.size + 1
  column = Int(word_after(text, "column ")[0] - 'A')
  floor = game.puzzle.floors[column]
  top = floor + grown(floor, known).size
  depth = known.sum() + game.puzzle.history[age - 1] - top
  gained = if text.contains("gained nothing") {
    expect depth <= 0
    0
  } else {
    expect number_after(text, "was under ") == depth and depth > 0
    expect text.contains("too deep for coral") == (depth >= 3)
    if text.contains("one block of sand") { 1 } else { depth }
  }

  expect not ringed.is_empty() and ringed.all(place => place.column == column)
  for place in ringed.sorted_by(it => it.row) {
    refusal = if top < place.row <= top + gained {
      game.date(place, age)
    } else {
      game.erase(place)
    }

    expect refusal is none
  }
}

fn in_core(puzzle: Puzzle, place: Place) -> (Core, Size) {
  core = puzzle.survey.cores.first_where(it => it.column == place.column) else panic("no core")
  (core, place.row - core.floor - 1)
}

fn after(text: Str, words: Str) -> Text { text.cut_text(words).1 else panic("no {words}: {text}") }

fn word_after(text: Str, words: Str) -> Text {
  after(text, words).cut(' ').0.replace(".", "").replace(",", "")
}

fn number_after(text: Str, words: Str) -> Int {
  word_after(text, words).to_int() else panic("no number after {words}: {text}")
}
