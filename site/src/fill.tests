// Fill, as it's used on the page.
import test_tabs { BrowserTab, css, open_tab, role, wait }
import ./examples { first_game, settle }
import ./layout { place_name }
import ./level { Atoll }
import ./player {
  block, date_cores, expect_labels, fill_age, labels, paint, point_at, settled_ages, status, tally,
  work_shown,
}
import ./setter

with test_tabs

test "the example in README.md plays as it's told" {
  tab = open_tab("/?atoll=easy-1")
  expect tab.name_of(block("I2")) == "I2: age 1, coral, in a core"
  expect tab.name_of(block("C1")) == "C1: undated, coral, in a core"
  fill_age(tab, 1)
  expect tab.count(css(".block.set")) == 11 and status(tab).starts_with("Age 1 is settled.")
}

test "dating the cores and filling settles one age at a time, up to a win" {
  set_time_limit(2m)
  tab = open_tab("/")
  var by_hand = first_game()
  for age in 1..=4 {
    date_cores(tab, age)
    if age == 3 { tab.press("f") } else { tab.click("Fill") }
    settle(edit by_hand, age)
    expect settled_ages(tab) == age
    expect_labels(tab, by_hand)
  }

  expect status(tab).starts_with("Every block is dated!")
}

fn expect_refusal(tab: BrowserTab, reason: Str) {
  work = work_shown(tab)
  tab.click("Fill")
  expect status(tab) == reason and work_shown(tab) == work
  expect tab.count(css(".ring, .ruled-out")) == 0 and tally(tab) == "Hints 0 · Misses 0"
}

test "a refusal gives its reason, and changes and marks nothing" {
  set_time_limit(2m)
  tab = open_tab("/")
  expect_refusal(tab, "Log how far the island sank in age 1 first.")
  expect tab.is_disabled("Undo")
  tab.click("Age 1 sank 2")
  expect_refusal(tab, "Column C doesn't match your log for age 1.")
  paint(tab, "C1 C2")
  tab.click("Fill")
  tab.click("Age 2 sank 0")
  expect_refusal(tab, "Column C doesn't match your log for age 2.")
  tab.click("Age 2 sank 1")
  expect_refusal(tab, "Column G doesn't match your log for age 2.")
  paint(tab, "G0 I3")
  tab.click("Fill")
  tab.click("Age 3 sank 3")
  expect_refusal(
    tab,
    "By your log, the sea of age 3 would be above today's. Choose a smaller sinking.",
  )
}

test "Fill paints over labels and takes its age off others, in one step, whatever the brush" {
  set_time_limit(2m)
  tab = open_tab("/")
  tab.press("3")
  paint(tab, "A-2")
  tab.press("4")
  paint(tab, "K1")
  tab.click("Age 1 sank 2")
  paint(tab, "C1 C2 E0")
  brush = each("Erase", "Paint age 4")
  tab.click(brush)
  tab.click("Fill")
  expect settled_ages(tab) == 1 and labels(tab, "A-2 E0 K1") == "1 - 4"
  expect tab.attribute(brush, "aria-pressed") == "true"
  tab.click("Undo")
  expect labels(tab, "A-2 E0 B1 C1") == "3 1 - 1"
}

test "a miss keeps its labels and crosses out its sinking, and a second one is no step" {
  set_time_limit(2m)
  tab = open_tab("/")
  fill_age(tab, 1)
  tab.click("Age 2 sank 3")
  paint(tab, "G0 I3")
  for _ in 0..2 {
    tab.click("Fill")
    expect status(tab) == "Age 2 didn't set, so the island can't have sunk 3."
    expect labels(tab, "B3") == "2" and tab.texts(css(".age-2 .ruled-out")) == ["3"]
    expect tally(tab) == "Hints 0 · Misses 1"
    wait(1s)
  }

  tab.click("Undo")
  expect labels(tab, "B3 I3") == "- 2"
  tab.click("Redo")
  tab.click("Age 2 sank 1")
  expect settled_ages(tab) == 2
}

test "a better Fill clears up after a miss" {
  set_time_limit(2m)
  tab = open_tab("/?atoll=medium-1")
  tab.click("Age 1 sank 1")
  tab.click("Fill")
  expect status(tab) == "Age 1 didn't set, so the island can't have sunk 1."
  expect labels(tab, "A-2 B1 E1 F-2 G-2 H-2 I-1 J1 M0 M1") == "1 1 1 1 1 1 1 1 1 1"
  expect tab.texts(css(".block")).count(label => label == "1") == 10
  tab.click("Age 1 sank 2")
  tab.click("Fill")
  expect status(tab) == "Column E doesn't match your log for age 1."
  paint(tab, "E2 J2 L2")
  tab.click("Fill")
  expect labels(tab, "B2 M1") == "1 -" and settled_ages(tab) == 1
  while not tab.is_disabled("Undo") { tab.click("Undo") }
  tab.reload()
  expect labels(tab, "B1") == "-" and tally(tab) == "Hints 0 · Misses 1"
}

test "a hint outlasts a refusal, and goes at a Fill even if that changes no label" {
  set_time_limit(2m)
  tab = open_tab("/")
  fill_age(tab, 1)
  tab.click("Age 2 sank 3")
  tab.click("Hint")
  hint = status(tab)
  tab.click("Fill")
  tab.press("2")
  expect status(tab) == hint
  paint(tab, "G0 I3")
  tab.click("Fill")
  tab.click("Hint")
  expect status(tab) == hint
  tab.click("Fill")
  tab.press("2")
  expect status(tab).starts_with("Age 1 is settled.") and tab.count(css(".ring")) == 0
}

test "F in the middle of a drag ends the drag, which is a step of its own" {
  tab = open_tab("/")
  tab.click("Age 1 sank 2")
  point_at(tab, "C1")
  tab.pointer_down()
  point_at(tab, "C2")
  tab.press("f")
  point_at(tab, "B4")
  tab.pointer_up()
  expect settled_ages(tab) == 1 and labels(tab, "B3 B4") == "- -"
  tab.click("Undo")
  expect labels(tab, "B1 C1 C2") == "- 1 1"
}

test "a Hard atoll is won from its cores alone" {
  set_time_limit(3m)
  puzzle = setter.set(Atoll { level: :hard, number: 1 })
  tab = open_tab("/?atoll=hard-1")
  tab.set_frame_rate(4)
  for index, sinking in puzzle.history {
    tab.click("Age {index + 1} sank {sinking}")
    for core in puzzle.survey.cores {
      for at, truth in puzzle.columns[core.column] {
        if truth.age != index + 1 or core.samples[at].age is not none { continue }
        paint(tab, place_name(puzzle.place(core.column, at)))
      }
    }

    tab.press("f")
    expect settled_ages(tab) == index + 1
  }

  expect tally(tab) == "Hints 0 · Misses 0" and tab.is_visible(role(:img, "Solved unaided"))
}
