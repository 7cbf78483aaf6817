import test_tabs { BrowserTab, css, open_tab, wait }
import ./examples { date_all, first_game_settled_to }
import ./player {
  block, caption, drag_through, fill_age, hint, is_ringed, labels, open_saved, paint_age, point_at,
  start_over, status, tally,
}
import ./growth

with test_tabs

fn lift(tab: BrowserTab) -> Text { tab.attribute(css(".island"), "style") else "" }

test "a win plays the whole story, and comes back to today" {
  set_time_limit(2m)
  tab = open_tab("/")
  tab.set_frame_rate(4)
  for age in 1..=4 { paint_age(tab, age) }
  var seen = List<Text>()
  wait(2.5s)
  for _ in 0..6 {
    seen.push("{tab.count(css(".block"))}: {status(tab)}")
    wait(1.8s)
  }

  expect seen == [
    "0: The start. A dead volcano stands in the sea, with a flooded crater.",
    "11: Age 1. The island sinks 2 blocks, and gains 5 blocks of coral and 6 blocks of sand.",
    "22: Age 2. The island sinks 1 block, and gains 5 blocks of coral and 6 blocks of sand.",
    "28: Age 3. The island stands still, and gains no coral and 6 blocks of sand.",
    "44: Age 4. The island sinks 2 blocks, and gains 10 blocks of coral and 6 blocks of sand.",
    "44: Every block is dated! In 4 ages the island sank 5 blocks, and left an atoll. Solved unaided, it has earned a star.",
  ]
  expect tab.count(css(".greenery")) == 5 and tab.count(css(".rig")) == 0
}

test "looking back shows only settled rock, on an island that stands higher" {
  set_time_limit(2m)
  tab = open_tab("/")
  for age in 1..=2 { paint_age(tab, age) }
  tab.click(block("A0"))
  tab.type("Age to look at", "1")
  expect tab.count(css(".block")) == 11 and lift(tab).contains("-102px")
  expect caption(tab).starts_with("After age 1.")
  tab.click("Back to the cores")
  expect labels(tab, "A0") == "3" and not lift(tab).contains("-102px")
}

test "a replay can be paused, and a press on the section ends it without painting" {
  tab = open_tab("/")
  paint_age(tab, 1)
  tab.click("Watch")
  wait(100ms)
  tab.click("Pause")
  wait(4s)
  expect status(tab).starts_with("The start.")
  point_at(tab, "B3")
  tab.pointer_down()
  point_at(tab, "B4")
  tab.pointer_up()
  expect labels(tab, "B3 B4") == "- -"
}

test "a key that ends a replay paints nothing, and the next one does" {
  set_time_limit(2m)
  tab = open_tab("/")
  paint_age(tab, 1)
  tab.press_in(css("#section"), "up")
  tab.click("Watch")
  wait(1s)
  key = each("space", "enter")
  tab.press_in(css("#section"), key)
  expect status(tab).starts_with("Age 1 is settled.") and labels(tab, "A-1") == "-"
  tab.press(key)
  expect labels(tab, "A-1") == "2"
}

test "starting over just after a win calls off its replay" {
  set_time_limit(2m)
  tab = open_tab("/")
  for age in 1..=4 { paint_age(tab, age) }
  start_over(tab)
  wait(3s)
  expect tab.count(css(".block")) == 44 and status(tab).starts_with("Date every block")
}

// Paints the last block of the first atoll, and keeps the button down.
fn win_and_hold() -> BrowserTab {
  var game = first_game_settled_to(3)
  game.write_log(4, growth.Sinking(2))
  date_all(edit game, "A1 B4 B5 C5 D4 D5 E2 F1 G2 H4 H5 I5 J2", 4)
  tab = open_saved(game)
  tab.set_frame_rate(4)
  point_at(tab, "K1")
  tab.pointer_down()
  expect status(tab).starts_with("Every block is dated!")
  tab
}

test "undoing a winning drag before it's let go starts no replay" {
  tab = win_and_hold()
  tab.press("ctrl+z")
  tab.pointer_up()
  wait(3s)
  expect tab.count(css(".block")) == 44 and status(tab).starts_with("Age 3 is settled.")
}

test "a key has the same effect on a win whether or not the last drag has been let go" {
  set_time_limit(2m)
  key = each("ctrl+z", "ctrl+shift+z", "e", "f", "h", "2", "space", "left")
  var outcomes = List<Text>()
  for is_let_go in [true, false] {
    tab = win_and_hold()
    if is_let_go { tab.pointer_up() }
    tab.press(key)
    if not is_let_go { tab.pointer_up() }
    wait(3s)
    outcomes.push(status(tab))
    tab.close()
  }

  expect outcomes[1] == outcomes[0]
}

test "the switch and the pencil each end a replay" {
  tab = open_tab("/")
  fill_age(tab, 1)
  tab.click("Watch")
  wait(1s)
  expect status(tab).starts_with("The start.")
  if each(false, true) { tab.press("x") } else { tab.right_click("Age 2 sank 0") }
  expect status(tab).starts_with("Age 1 is settled.")
}

test "H ends a replay, and brings back the hint that it covered without counting it again" {
  tab = open_tab("/")
  fill_age(tab, 1)
  tab.click("Age 2 sank 1")
  given = hint(tab)
  expect given.starts_with("In age 2, column A was under 5 blocks of water")
  tab.click("Watch")
  wait(1s)
  expect status(tab).starts_with("The start.")
  tab.press("h")
  expect status(tab) == given and is_ringed(tab, "A-1") and tally(tab) == "Hints 1 · Misses 0"
}

test "Undo both ends a replay and takes its step" {
  set_time_limit(2m)
  tab = open_tab("/")
  for age in 1..=2 { fill_age(tab, age) }
  tab.click("Watch")
  wait(1s)
  expect status(tab).starts_with("The start.")
  tab.press("ctrl+z")
  for pause in [0s, 3s] {
    wait(pause)
    expect labels(tab, "B3 G0 I3") == "- 2 2"
    expect status(tab)
      .starts_with("Age 1 is settled. By your log, the sea of age 2 reached the top of row 3.")
  }
}

test "a press on the section just after a win calls off its replay, and delays no painting" {
  tab = win_and_hold()
  tab.pointer_up()
  drag_through(tab, "K1")
  wait(3s)
  expect status(tab).starts_with("Every block is dated!")
  drag_through(tab, "K1")
  tab.press("ctrl+z")
  expect labels(tab, "K1") == "-"
  drag_through(tab, "K1")
  expect labels(tab, "K1") == "4"
}
