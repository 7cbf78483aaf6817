import random
import test_tabs { BrowserTab, css, open_tab }
import ./examples { blocks_by_age, date_all, first_game, first_history, settle }
import ./layout { place_name }
import ./level { Atoll, Level }
import ./player {
  block, drag_through, hint, is_ringed, labels, log_total, open_for, open_saved, paint, paint_age,
  point_at, settled_ages, slide, start_over, status, touch, work_shown,
}
import ./setter

test "following the hints alone solves an atoll, and none rules out the truth" {
  level = each(Level.easy, Level.medium, Level.hard)
  var game = Game(setter.set(Atoll { level, number: each(1..=12) }))
  var crossed_out = List<Sinking>()
  for _ in 0..400 {
    age = game.settled() + 1
    match next_hint(game, crossed_out) else break {
      :rule_out(sinking, objection) => {
        expect sinking != game.puzzle.history[age - 1]
        if objection is :later(_, places) { expect not places.is_empty() }
        crossed_out.push(sinking)
      }
      :only_one_left(sinking) => {
        expect crossed_out.size == 3 and not crossed_out.has(sinking)
        game.write_log(age, sinking)
        crossed_out.clear()
      }
      :column(_, _, mistakes) => for place in mistakes { expect game.date(place, age) is none }
    }
  }

  expect game.is_solved()
}

test "hints rule out the wrong sinkings one at a time, and say why" with test_tabs {
  tab = open_tab("/")
  expect hint(tab)
    == "The island can't have sunk 0 in age 1. That would make G-1 coral of age 1, but a core shows sand of age 1."
  expect is_ringed(tab, "G-1")
  expect hint(tab)
    == "The island can't have sunk 1 in age 1. That age's rock would stop short of I2, which a core dates to it."
  expect hint(tab)
    == "The island can't have sunk 3 in age 1. That would make C1 sand of age 1, but a core shows coral."
  expect tab.texts(css(".ruled-out")) == ["0", "1", "3"]
  expect hint(tab) == "That leaves one answer: the island sank 2 in age 1."
}

test "in age 2 the hints rule out 0, 2 and 3, and then give the answer" with test_tabs {
  tab = open_tab("/")
  paint_age(tab, 1)
  for sinking in [0, 2, 3] {
    expect hint(tab).starts_with("The island can't have sunk {sinking} in age 2.")
  }

  expect hint(tab) == "That leaves one answer: the island sank 1 in age 2."
}

// Each age takes four hints for its sinking, and at most one for each column.
test "the page's hints lead to a win through every age, whichever brush was held" with test_tabs {
  set_time_limit(3m)
  tab = open_tab("/")
  tab.set_frame_rate(4)
  for index, truth in first_history {
    age = index + 1
    for _ in 0..3 { expect hint(tab).starts_with("The island can't have sunk") }
    expect hint(tab) == "That leaves one answer: the island sank {truth} in age {age}."
    tab.click("Age {age} sank {truth}")
    for _ in 0..11 {
      if settled_ages(tab) == age { break }
      tab.press(if age == 4 { "e" } else { "4" })
      expect hint(tab).starts_with("In age {age}, column")
      for _ in 0..tab.count(css(".ring")) { tab.click(block(first_ringed(tab))) }
    }
  }

  expect status(tab).starts_with("Every block is dated!")
}

fn first_ringed(tab: BrowserTab) -> Text {
  tab.attribute(css(".ring:not(.ring ~ .ring)"), "data-place") else panic("no ring")
}

test "a hint hands over the brush of the age that it speaks of" with test_tabs {
  tab = open_tab("/")
  tab.click(each("Paint age 4", "Erase"))
  tab.click("Hint")
  tab.click(block("B1"))
  expect labels(tab, "B1") == "1"
}

test "a hint takes up the player's own wrong number first" with test_tabs {
  set_time_limit(2m)
  tab = open_tab("/")
  for age in 1..=2 { paint_age(tab, age) }
  tab.click("Age 3 sank 3")
  expect hint(tab)
    == "The island can't have sunk 3 in age 3. That would make more than the 5 blocks that it has sunk in all."
}

test "with the right sinking, a hint explains a column that's wrong" with test_tabs {
  tab = open_tab("/")
  tab.click("Age 1 sank 2")
  tab.click(block("A-1"))
  expect hint(tab)
    .starts_with("In age 1, column A was under 5 blocks of water, too deep for coral,")
  expect is_ringed(tab, "A-2 A-1")
  paint(tab, "A-1 A-2")
  expect is_ringed(tab, "")
  expect hint(tab).starts_with("In age 1, column B was under 2 blocks of water, so coral built up")
  paint(tab, "B1 B2 C1 C2 D3")
  expect hint(tab).starts_with("In age 1, column D wasn't under water, so it gained nothing.")
  expect is_ringed(tab, "D3")
}

test "a hint looks ahead when it has to, and knows when the log can't add up" with test_tabs {
  set_time_limit(2m)

  // Row 4 of core E is of age 2. From a top at row 1, no one age can build that far.
  tab = open_tab("/?atoll=medium-1")
  tab.click("Age 1 sank 1")
  expect hint(tab)
    .ends_with("Try each sinking for age 2: any that could still add up to 9 would contradict E4.")
  expect is_ringed(tab, "E4")
  tab.visit("/?atoll=easy-1")
  for age in 1..=3 { paint_age(tab, age) }
  tab.click("Age 4 sank 1")
  expect hint(tab).ends_with("The log could then never add up to 5 blocks.")
}

test "a hint stays while the player picks up the eraser to follow it" with test_tabs {
  tab = open_tab("/")
  tab.click("Age 1 sank 2")
  tab.click(block("A-1"))
  given = hint(tab)
  tab.click("Erase")
  expect status(tab) == given and is_ringed(tab, "A-2 A-1")
}

test "a column's hint stays while it's followed, and goes at any other move" with test_tabs {
  tab = open_tab("/")
  tab.click("Age 1 sank 2")
  tab.click(block("A-2"))
  given = hint(tab)
  expect given.starts_with("In age 1, column B") and is_ringed(tab, "B1 B2")
  tab.click(block("B1"))
  expect status(tab) == given and is_ringed(tab, "B2")
  tab.click(block(each("B2", "E-1")))
  expect status(tab).starts_with("Date every block") and is_ringed(tab, "")
}

// What the page shows of the first atoll's work.
data Work { labels: Map<Text, Text>, total: Text }

const block_names = first_game().puzzle.places().map(place => place_name(place))

fn work(tab: BrowserTab) -> Work {
  var found = Map<Text, Text>()
  for at, label in tab.texts(css(".block")) { found[block_names[at]] = label }
  Work { labels: found, total: log_total(tab) }
}

fn Work.wrong_in(self, column: Str, age: Int) -> List<Text> {
  right = blocks_by_age[age - 1].words().list()
  block_names.filter(
    name => name.starts_with(column) and (@labels[name] == "{age}") != right.has(name)
  )
}

// Expects what the player is owed of a column's hint, and returns whether that's still showing.
fn expect_rest_of(tab: BrowserTab, given: Str, age: Int, before: Work) -> Bool {
  column = (given.cut_text("column ").1 else panic("no column: {given}"))[..1]
  now = work(tab)
  (ringed, wrong) = (before.wrong_in(column, age), now.wrong_in(column, age))
  changed = block_names.filter(name => now.labels[name] != before.labels[name])
  stays = now.total == before.total
    and changed.all(name => ringed.has(name) and not wrong.has(name))
    and not wrong.is_empty()

  // A refusal covers the hint.
  if tab.count(css(".refused")) == 0 {
    expect (changed, status(tab) == given) == (changed, stays)
    expect is_ringed(tab, if stays { wrong.join(" ") } else { "" })
  }

  stays
}

type Move = click | drag | log | undo | redo

test "a column's hint rings just what's still wrong, through any moves and in mid-drag"
    with test_tabs {
  set_time_limit(3m)
  age = each(1, 2)
  var rng = random.new(age + each(0, 10))
  var game = first_game()
  if age == 2 { settle(edit game, 1) }
  game.write_log(age, game.puzzle.history[age - 1])
  date_all(edit game, "A0 A1 B4 B5", age)
  tab = open_saved(game)
  moves: List<Move> = [:click, :click, :drag, :drag, :undo] + Move.all
  var given = hint(tab), times_shortened = 0
  for _ in 0..25 {
    before = work(tab)
    rings = tab.count(css(".ring"))
    column = (given.cut_text("column ").1 else panic("no column: {given}"))[..1]

    // Most presses are on a ringed block, and the rest are near one.
    near = if rng.below(4) == 0 { block_names[..9].list() } else { before.wrong_in(column, age) }
    tab.press(["{age}", "{age}", "{age + 1}", "e"][rng.below(4)])
    match moves[rng.below(moves.size)] {
      :click => drag_through(tab, near[rng.below(near.size)])
      :drag => {
        for step in 0..2 {
          point_at(tab, near[rng.below(near.size)])
          if step == 0 { tab.pointer_down() }
          _ = expect_rest_of(tab, given, age, before)
        }

        tab.pointer_up()
      }
      :log => tab.click("Age 4 sank 1")
      :undo => tab.press("ctrl+z")
      :redo => tab.press("ctrl+shift+z")
    }

    // A press on the water takes any refusal away.
    drag_through(tab, "F4")
    if not expect_rest_of(tab, given, age, before) {
      given = hint(tab)
    } else if tab.count(css(".ring")) < rings {
      times_shortened += 1
    }
  }

  expect times_shortened > 0
}

test "a column's hint goes when another tab puts a ringed block right" with test_tabs {
  tab = open_tab("/")
  other = open_tab("/")
  tab.click("Age 1 sank 2")
  tab.click(block("A-2"))
  given = hint(tab)
  other.click(block("B1"))
  expect labels(tab, "B1") == "1" and status(tab) != given and is_ringed(tab, "")
}

test "a column's hint goes when Undo clears a ringed block of its age by reopening an earlier one"
    with test_tabs {
  var game = first_game()
  game.write_log(2, 1)
  date_all(edit game, "A0", 1)
  settle(edit game, 1)
  tab = open_saved(game)
  tab.click("Paint age 2")
  tab.click(block("A0"))
  expect hint(tab).starts_with("In age 2, column A") and is_ringed(tab, "A-1 A0")
  tab.click("Undo")
  expect status(tab).starts_with("Date every block") and is_ringed(tab, "")
}

test "a hint about a sinking goes at the end of any move, even one on its ringed block"
    with test_tabs {
  tab = open_tab("/")
  tab.click("Age 1 sank 3")
  given = hint(tab)
  point_at(tab, "C1")
  tab.pointer_down()
  expect status(tab) == given and is_ringed(tab, "C1")
  tab.pointer_up()
  expect status(tab) != given and is_ringed(tab, "")
}

type Deed =
  | brush
  | eraser
  | water
  | core
  | pinch
  | cancel
  | cursor
  | empty_redo
  | paint
  | log
  | undo
  | start_over
  | keep_playing
  | other_tab

test "a hint stays until a change that doesn't follow it, whatever the player does" with test_tabs {
  set_time_limit(3m)
  tab = open_for(:finger, "/")
  other = open_tab("/")
  for deed in Deed.all {
    tab.click("Age 1 sank 2")
    tab.click(block("A-1"))
    tab.click("Hint")
    hint = status(tab)
    work = work_shown(tab)
    match deed {
      :brush => tab.click("Paint age 2")
      :eraser => tab.click("Erase")
      :water => drag_through(tab, "F4")
      :core => {
        // The refusal takes the hint's place until the next press.
        tab.click(block("C3"))
        drag_through(tab, "F4")
      }
      :pinch => {
        touch(tab, "C3", 1)
        touch(tab, "G0", 2)
        slide(tab, "K0", 2)
        for finger in 1..=2 { tab.finger_up(finger: finger) }
      }
      :cancel => {
        touch(tab, "B1", 1)
        tab.cancel_touch()
      }
      :cursor => {
        tab.focus(css("#section"))
        tab.press("right")
      }
      :empty_redo => tab.press("ctrl+shift+z")
      :paint => tab.click(block("B1"))
      :log => tab.click("Age 2 sank 1")
      :undo => tab.click("Undo")
      :start_over => start_over(tab)
      :keep_playing => {
        tab.click("Start over")
        tab.click("Keep playing")
      }
      :other_tab => other.click("Age 2 sank 1")
    }

    // Undo clears A-1, which is one of the two ringed blocks.
    rings = if deed == :undo { 1 } else if work_shown(tab) != work { 0 } else { 2 }
    expect (deed, status(tab) == hint, tab.count(css(".ring"))) == (deed, rings > 0, rings)
    if deed != :start_over { start_over(tab) }
  }
}
