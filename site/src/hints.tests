import test_tabs { BrowserTab, css, open_tab }
import ./level { Atoll, Level }
import ./player { block, settle, status }
import ./setter

test "following the hints alone solves an atoll, and none rules out the truth" {
  level = each(Level.easy, Level.medium, Level.hard)
  var game = Game(setter.set(Atoll { level, number: each(1..=12) }))
  var crossed_out = List<Sinking>()
  for _ in 0..400 {
    age = game.settled() + 1
    match next_hint(game, crossed_out) else break {
      :rule_out(sinking, objection) => {
        expect sinking != game.puzzle.history[age - 1]
        if objection is :later(_, places) { expect not places.is_empty() }
        crossed_out.push(sinking)
      }
      :only_one_left(sinking) => {
        expect crossed_out.size == 3 and not crossed_out.has(sinking)
        game.write_log(age, sinking)
        crossed_out.clear()
      }
      :column(_, _, mistakes) => for place in mistakes { expect game.date(place, age) is none }
    }
  }

  expect game.is_solved()
}

fn hint(tab: BrowserTab) -> Text {
  tab.click("Hint")
  status(tab)
}

fn is_marked(tab: BrowserTab, names: Str) -> Bool {
  marked = names.words().list()
  tab.count(css(".marker")) == marked.size
    and marked.all(name => tab.count(css(".marker[data-place='{name}']")) == 1)
}

test "hints cross out the wrong sinkings one at a time, and say why" with test_tabs {
  tab = open_tab("/")
  expect hint(tab)
    == "The island can't have sunk 0 in age 1. That would make G-1 coral of age 1, but a core shows sand of age 1."
  expect is_marked(tab, "G-1")
  expect hint(tab)
    == "The island can't have sunk 1 in age 1. That age's rock would stop short of I2, which a core dates to it."
  expect hint(tab)
    == "The island can't have sunk 3 in age 1. That would make C1 sand of age 1, but a core shows coral."
  expect tab.texts(css(".crossed-out")) == ["0", "1", "3"]
  expect hint(tab) == "That leaves one answer: the island sank 2 in age 1."
}

test "a hint takes up the player's own wrong number first" with test_tabs {
  set_time_limit(2m)
  tab = open_tab("/")
  for age in 1..=2 { settle(tab, age) }
  tab.click("Age 3 sank 3")
  expect hint(tab)
    == "The island can't have sunk 3 in age 3. That would make more than the 5 blocks that it has sunk in all."
}

test "with the right sinking, a hint explains a column that's wrong" with test_tabs {
  tab = open_tab("/")
  tab.click("Age 1 sank 2")
  tab.click(block("A-1"))
  expect hint(tab)
    .starts_with("In age 1, column A was under 5 blocks of water, too deep for coral,")
  expect is_marked(tab, "A-2 A-1")
  for name in ["A-1", "A-2"] { tab.click(block(name)) }
  expect is_marked(tab, "")
  expect hint(tab).starts_with("In age 1, column B was under 2 blocks of water, so coral built up")
  for name in ["B1", "B2", "C1", "C2", "D3"] { tab.click(block(name)) }
  expect hint(tab).starts_with("In age 1, column D wasn't under water, so it gained nothing.")
  expect is_marked(tab, "D3")
}

test "a hint looks ahead when it has to, and knows when the log can't add up" with test_tabs {
  set_time_limit(2m)

  // Row 4 of core E is of age 2. From a top at row 1, no one age can build that far.
  tab = open_tab("/?atoll=medium-1")
  tab.click("Age 1 sank 1")
  expect hint(tab)
    .ends_with("Try each sinking for age 2: any that could still add up to 9 would contradict E4.")
  expect is_marked(tab, "E4")
  tab.visit("/?atoll=easy-1")
  for age in 1..=3 { settle(tab, age) }
  tab.click("Age 4 sank 1")
  expect hint(tab).ends_with("The log could then never add up to 5 blocks.")
}

test "a hint stays while the player picks up the eraser to follow it" with test_tabs {
  tab = open_tab("/")
  tab.click("Age 1 sank 2")
  tab.click(block("A-1"))
  given = hint(tab)
  tab.click("Erase")
  expect status(tab) == given and is_marked(tab, "A-2 A-1")
}

test "a column's hint stays while it's followed, and goes at any other move" with test_tabs {
  tab = open_tab("/")
  tab.click("Age 1 sank 2")
  tab.click(block("A-2"))
  given = hint(tab)
  expect given.starts_with("In age 1, column B") and is_marked(tab, "B1 B2")
  tab.click(block("B1"))
  expect status(tab) == given and is_marked(tab, "B2")
  tab.click(block(each("B2", "E-1")))
  expect status(tab).starts_with("Date every block") and is_marked(tab, "")
}
