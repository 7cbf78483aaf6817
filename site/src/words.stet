// The sentences that the coach says about a game. None may be longer than `longest`.
import ./fill_rule { FillRefusal }
import ./game { Game, Refusal }
import ./growth { shallow }
import ./hints { Hint, Objection }
import ./layout { column_name, place_name }
import ./puzzle { Place, Puzzle }
import ./sinking_log { logged_sea }
import ./survey { Sample }

// Something that's said in place of the next step, with the blocks to ring meanwhile.
pub data Notice { text: Text, places: List<Place> = [], is_refusal: Bool = false }

pub fn refusal_notice(refusal: Refusal) -> Notice? {
  places: List<Place> = match refusal {
    :younger_below(place) | :older_above(place) => [place]
    else => []
  }

  Notice { text: try about_refusal(refusal), places, is_refusal: true }
}

fn about_refusal(refusal: Refusal) -> Text? {
  rule = "Younger rock never lies under older rock"
  match refusal {
    :no_block => none
    :dated_by_core(age) => "The core has already dated that block to age {age}."
    :settled(age) => "Age {age} is settled, so its rock can't be changed."
    :younger_below(place) => "{rule}, and {place_name(place)} below it is younger."
    :older_above(place) => "{rule}, and {place_name(place)} above it is older."
  }
}

pub fn fill_refusal_notice(refusal: FillRefusal, age: Int) -> Notice {
  text = match refusal {
    :no_entry => "Log how far the island sank in age {age} first."
    :above_todays_sea => about_too_high_a_sea(age)
    :mismatch(column) => "Column {column_name(column)} doesn't match your log for age {age}."
  }

  Notice { text, is_refusal: true }
}

pub fn miss_notice(age: Int, sinking: Int) -> Notice {
  Notice { text: "Age {age} didn't set, so the island can't have sunk {sinking}." }
}

fn about_too_high_a_sea(age: Int) -> Text {
  "By your log, the sea of age {age} would be above today's. Choose a smaller sinking."
}

// What the coach says when it has no notice. The lead is in bold.
pub data Speech { lead: Text, rest: Text }

const opening = "Date every block, one age at a time."

// The coach keeps room for just this much, so that the log doesn't move when its words change.
// Nothing that this file says may be longer, which words.tests checks.
pub const longest = Speech { lead: opening, rest: about_logged_sea(1, 0) }

pub fn about_game(game: Game, has_star: Bool) -> Speech {
  praise = if has_star and game.is_solved() { " Solved unaided, it has earned a star." } else { "" }
  Speech { lead: progress(game), rest: next_step(game) + praise }
}

// What has been found out so far.
fn progress(game: Game) -> Text {
  settled = game.settled()
  if game.is_solved() { return "Every block is dated!" }
  if settled == 0 { return opening }
  "Age {settled} is settled."
}

fn next_step(game: Game) -> Text {
  puzzle = game.puzzle
  if game.is_solved() {
    return "In {puzzle.ages()} ages the island sank {puzzle.survey.sea} blocks, and left an atoll."
  }

  age = game.settled() + 1
  if game.log[age - 1] is none {
    return "Work out from the cores how far the island sank in age {age}, and log it."
  }

  row = logged_sea(game.log, puzzle.survey.sea, age) else return about_too_high_a_sea(age)
  about_logged_sea(age, row)
}

fn about_logged_sea(age: Int, row: Int) -> Text {
  "By your log, the sea of age {age} reached the top of row {row}. "
    + "Paint that age in the cores, then Fill. If it doesn't set, it counts as a miss."
}

pub fn hint_notice(hint: Hint, game: Game) -> Notice {
  Notice { text: about_hint(hint, game), places: hint.places() }
}

fn about_hint(hint: Hint, game: Game) -> Text {
  age = game.settled() + 1
  match hint {
    :rule_out(sinking, objection) => "The island can't have sunk {sinking} in age {age}. "
      + about_objection(objection, game.puzzle, age)
    :only_one_left(sinking) => "That leaves one answer: the island sank {sinking} in age {age}."
    :column(column, depth, _) => "In age {age}, column {column_name(column)} {about_depth(depth)}. "
      + "Change the marked blocks to match."
  }
}

fn about_objection(objection: Objection, puzzle: Puzzle, age: Int) -> Text {
  sea = puzzle.survey.sea
  match objection {
    :above_todays_sea => "That would make more than the {sea} blocks that it has sunk in all."
    :short_of_todays_sea => "The log could then never add up to {sea} blocks."
    :sample(place, none) =>
      "That age's rock would stop short of {place_name(place)}, which a core dates to it."
    :sample(place, some(block)) =>
      "That would make {place_name(place)} {block.material.name} of age {age}, "
        + "but a core shows {about_sample(puzzle.sample(place))}."
    :later(ages, places) => {
      next = if ages == 1 { "age {age + 1}" } else { "ages {age + 1} to {age + ages}" }
      names = places.map(place => place_name(place)).join(" or ")
      "Try each sinking for {next}: any that could still add up to {sea} would contradict {names}."
    }
  }
}

fn about_sample(sample: Sample) -> Text {
  material = sample.material?.name else "rock"
  if sample.age is some(age) { "{material} of age {age}" } else { material }
}

fn about_depth(depth: Int) -> Text {
  if depth <= 0 { return "wasn't under water, so it gained nothing" }
  under = "was under {blocks(depth)} of water"
  if depth <= shallow { return "{under}, so coral built up to the surface" }
  "{under}, too deep for coral, so it gained one block of sand"
}

// What happened in a settled age, where 0 stands for the time before them all.
pub fn about_age(puzzle: Puzzle, age: Size) -> Speech {
  if age == 0 {
    rest = "A dead volcano stands in the sea, with a flooded crater."
    return Speech { lead: "The start.", rest }
  }

  layer = puzzle.columns.flat_map(column => column.filter(block => block.age == age))
  coral = layer.count(block => block.material == :coral)
  sinking = puzzle.history[age - 1]
  moves = if sinking == 0 { "stands still" } else { "sinks {blocks(sinking)}" }
  grows = if coral == 0 { "no coral" } else { "{blocks(coral)} of coral" }
  rest = "The island {moves}, and gains {grows} and {blocks(layer.size - coral)} of sand."
  Speech { lead: "Age {age}.", rest }
}

fn blocks(count: Int) -> Text { count.with_noun("block", "blocks") }
