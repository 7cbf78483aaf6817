// Crossing out, as it's done on the page.
import random
import test_tabs { BrowserTab, css, open_tab, role }
import ./player {
  fill_age, hint, labels, log_total, logged, paint, penciled, point_at, start_over, status, tally,
  work_shown,
}

with test_tabs

fn right_click_all(tab: BrowserTab, age: Int, sinkings: [Int]) {
  for sinking in sinkings { tab.right_click("Age {age} sank {sinking}") }
}

fn red(tab: BrowserTab, age: Int) -> Text { tab.texts(css(".age-{age} .ruled-out")).join(" ") }

test "while the switch is on, a press crosses out or rubs out, and is no step for Undo" {
  tab = open_tab("/")
  expect not tab.is_checked(role(:switch, "Cross out"))
  tab.click("Cross out")
  for number in ["1 sank 0", "1 sank 1", "3 sank 3"] { tab.click("Age {number}") }
  expect penciled(tab, 1) == "0 1" and penciled(tab, 3) == "3"
  expect log_total(tab) == "0 of 5 blocks" and tab.is_disabled("Undo")
  tab.click("Age 1 sank 1")
  expect penciled(tab, 1) == "0"
  tab.press("x")
  tab.click("Age 1 sank 2")
  expect logged(tab, 1) == "2"
  tab.click("Undo")
  expect logged(tab, 1) == "" and penciled(tab, 1) == "0" and penciled(tab, 3) == "3"
}

test "the switch stays on through Start over, and is off on the next atoll" {
  tab = open_tab("/")
  for button in ["Cross out", "Start over"] { tab.click(button) }
  expect tab.is_checked("Cross out")
  tab.click("Next atoll")
  expect not tab.is_checked("Cross out")
}

test "Hint passes over the pencil, and a right click can't rub out a red mark" {
  tab = open_tab("/")
  right_click_all(tab, 1, [0, 1])
  expect hint(tab)
    == "The island can't have sunk 3 in age 1. That would make C1 sand of age 1, but a core shows coral."
  for _ in 0..2 {
    right_click_all(tab, 1, [3])
    expect penciled(tab, 1) == "0 1" and red(tab, 1) == "3"
  }

  expect hint(tab) == "That leaves one answer: the island sank 2 in age 1."
  expect tally(tab) == "Hints 2 · Misses 0"
}

test "Hint gives the one number that's left, and stays while a mark is rubbed out" {
  tab = open_tab("/")
  tab.click("Cross out")
  for sinking in [0, 1, 3] { tab.click("Age 1 sank {sinking}") }
  given = hint(tab)
  expect given == "That leaves one answer: the island sank 2 in age 1."
  expect logged(tab, 1) == "" and tally(tab) == "Hints 1 · Misses 0"
  right_click_all(tab, 1, [1])
  expect penciled(tab, 1) == "0 3" and status(tab) == given
  expect hint(tab).starts_with("The island can't have sunk 1 in age 1.")
}

test "with the answer crossed out, Hint rules out the wrong number that's left, and then tells" {
  tab = open_tab("/")
  right_click_all(tab, 1, [0, 1, 2])
  expect hint(tab).starts_with("The island can't have sunk 3 in age 1.")
  for _ in 0..2 {
    expect hint(tab) == "That leaves one answer: the island sank 2 in age 1."
  }

  expect penciled(tab, 1) == "0 1 2" and tally(tab) == "Hints 2 · Misses 0"
  fill_age(tab, 1)
  expect status(tab).starts_with("Age 1 is settled.")
  expect hint(tab).starts_with("The island can't have sunk 0 in age 2.")
}

test "a number can be logged and in pencil, and a hint about it turns the mark red" {
  tab = open_tab("/")
  is_logged_first = each(false, true)
  if is_logged_first { tab.click("Age 1 sank 3") }
  right_click_all(tab, 1, [3])
  if not is_logged_first { tab.click("Age 1 sank 3") }
  expect logged(tab, 1) == "3" and penciled(tab, 1) == "3"
  expect hint(tab).starts_with("The island can't have sunk 3 in age 1.")
  expect logged(tab, 1) == "3" and penciled(tab, 1) == "" and red(tab, 1) == "3"
}

test "crossing out a later age's logged number leaves it in the log, and is no step for Undo" {
  tab = open_tab("/")
  for number in ["1 sank 2", "2 sank 1", "4 sank 2"] { tab.click("Age {number}") }
  right_click_all(tab, 2, [1])
  tab.press("x")
  tab.click("Age 4 sank 2")
  expect penciled(tab, 2) == "1" and penciled(tab, 4) == "2"
  expect logged(tab, 2) == "1" and logged(tab, 4) == "2"
  expect log_total(tab) == "5 of 5 blocks"
  tab.click("Undo")
  expect logged(tab, 2) == "1" and logged(tab, 4) == ""
  expect log_total(tab) == "3 of 5 blocks"
  expect penciled(tab, 2) == "1" and penciled(tab, 4) == "2"
}

test "a miss turns its pencil mark red, and leaves the others" {
  set_time_limit(2m)
  tab = open_tab("/?atoll=medium-1")
  for (age, names) in [(1, "E2 J2 L2"), (2, "E3 J4 L3 L4")] {
    tab.click("Age {age} sank 2")
    paint(tab, names)
    tab.click("Fill")
  }

  right_click_all(tab, 3, [0, 3])
  tab.click("Age 3 sank 3")
  paint(tab, "E5")
  tab.click("Fill")
  expect status(tab) == "Age 3 didn't set, so the island can't have sunk 3."
  expect red(tab, 3) == "3" and penciled(tab, 3) == "0" and tally(tab) == "Hints 0 · Misses 1"
  tab.click("Age 3 sank 3")
  expect hint(tab).starts_with("The island can't have sunk 2 in age 3.")
}

test "pencil marks go at Start over, a reload or leaving, and don't cost the star" {
  set_time_limit(2m)
  tab = open_tab("/")
  for way in ["Start over", "reload", "Next atoll"] {
    right_click_all(tab, 1, [0])
    expect penciled(tab, 1) == "0"
    if way == "reload" { tab.reload() } else { tab.click(way) }
    expect (way, tab.count(css("dialog, .penciled"))) == (way, 0)
  }

  tab.click("Previous atoll")
  expect penciled(tab, 1) == ""
  right_click_all(tab, 2, [0, 3])
  for age in 1..=4 { fill_age(tab, age) }
  expect tab.is_visible(role(:img, "Solved unaided"))
}

test "pencil marks stay in their tab, through another's moves and Keep playing" {
  tab = open_tab("/")
  other = open_tab("/")
  right_click_all(tab, 1, [0])
  other.click("Age 1 sank 1")
  for button in ["Start over", "Keep playing"] { tab.click(button) }
  expect penciled(tab, 1) == "0" and penciled(other, 1) == ""
  start_over(tab)
  tab.click("Undo")
  expect penciled(tab, 1) == "" and logged(tab, 1) == "1"
}

test "Redo of Clear it keeps the marks, and Start over then rubs them out without asking" {
  tab = open_tab("/")
  tab.click("Age 1 sank 2")
  start_over(tab)
  tab.click("Undo")
  right_click_all(tab, 1, [0])
  for button in ["Redo", "Clear it"] { tab.click(button) }
  expect logged(tab, 1) == "" and penciled(tab, 1) == "0"
  tab.click("Start over")
  expect tab.count(css("dialog")) == 0 and penciled(tab, 1) == ""
}

test "the pencil leaves the brush and a column's hint, and ends a refusal" {
  tab = open_tab("/")
  tab.click("Age 1 sank 2")
  given = hint(tab)
  tab.click("Fill")
  expect status(tab) != given
  right_click_all(tab, 3, [1])
  expect status(tab) == given and tab.count(css(".ring")) == 1
  paint(tab, "B1")
  expect labels(tab, "B1") == "1"
}

test "the pencil ends a drag, which keeps what it has painted as one step" {
  tab = open_tab("/")
  tab.click("Cross out")
  point_at(tab, "B1")
  tab.pointer_down()
  tab.press_in("Age 1 sank 0", "enter")
  point_at(tab, "B2")
  tab.pointer_up()
  expect labels(tab, "B1 B2") == "1 -"
  tab.click("Undo")
  expect labels(tab, "B1") == "-" and penciled(tab, 1) == "0" and tab.is_disabled("Undo")
}

test "the marks of a settled age can't be changed" {
  tab = open_tab("/")
  right_click_all(tab, 1, [0])
  fill_age(tab, 1)

  // A test can't aim at a disabled button, so this aims at its place in the row.
  for age in [1, 2] {
    row = css(".age-{age} .amounts")
    for eighths in [1.0, 3.0] {
      tab.point_at(row, tab.bounding_box(row).width * eighths / 8.0, 10.0)
      tab.right_click(row)
    }
  }

  expect penciled(tab, 1) == "0" and penciled(tab, 2) == "0 1"
}

test "a screen reader is told of each kind of mark" {
  tab = open_tab("/")
  right_click_all(tab, 1, [0])
  tab.click("Hint")
  expect [0, 1, 2].map(sinking => tab.attribute("Age 1 sank {sinking}", "aria-description") else "")
    == ["Crossed out in pencil", "Ruled out by a hint or a miss", ""]
}

type Step = press | right_click | flip | hint | undo

// The model is the marks that age 1 should show. Its answer is 2.
test "in any order of presses, the pencil changes just its own mark" {
  set_time_limit(2m)
  var rng = random.new(each(1..=3))
  var in_pencil = Set<Int>(), in_red = Set<Int>(), is_on = false
  tab = open_tab("/")
  paint(tab, "B1")
  steps: List<Step> = [:press, :press, :right_click, :right_click] + Step.all
  for _ in 0..40 {
    sinking = rng.below(4)
    step = steps[rng.below(steps.size)]
    before = (work_shown(tab), tally(tab), status(tab), tab.is_disabled("Redo"))
    match step {
      :press => tab.click("Age 1 sank {sinking}")
      :right_click => tab.right_click("Age 1 sank {sinking}")
      :flip => {
        tab.press("x")
        is_on = not is_on
      }
      :undo => tab.press("ctrl+z")
      :hint => {
        entry = logged(tab, 1).to_int()
        wrong = [0, 1, 3].first_where(it => if entry is none {
          not in_pencil.has(it) and not in_red.has(it)
        } else {
          entry == it
        })

        given = hint(tab)
        if wrong is some(it) {
          expect given.starts_with("The island can't have sunk {it} in age 1.")
          in_pencil.swap_remove(it)
          in_red.add(it)
        } else if entry is none {
          expect given == "That leaves one answer: the island sank 2 in age 1."
        }
      }
    }

    if step == :right_click or step == :press and is_on {
      expect (work_shown(tab), tally(tab), status(tab), tab.is_disabled("Redo")) == before
      if in_pencil.has(sinking) {
        in_pencil.swap_remove(sinking)
      } else if not in_red.has(sinking) {
        in_pencil.add(sinking)
      }
    }

    expect penciled(tab, 1) == listed(in_pencil) and red(tab, 1) == listed(in_red)
  }
}

fn listed(numbers: Set<Int>) -> Text { numbers.keys().sorted().map(it => "{it}").join(" ") }
