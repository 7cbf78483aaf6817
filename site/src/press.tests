// Held keys and double clicks, as the page hears them.
import test_tabs { BrowserTab, css, open_tab, role, wait }
import ./commands
import ./examples { date_all, first_game, first_game_settled_to, settle }
import ./player {
  Pointer, block, date_cores, drag_through, hint, hold, labels, log_total, logged, open_saved,
  paint, paint_age, penciled, point_at, press_all, settled_ages, status, tally, touch, work_shown,
}

with test_tabs

// Ages 1 and 2 are settled, and the other two are each ready for Fill.
fn open_two_fills_from_a_win() -> BrowserTab {
  tab = open_saved(first_game_settled_to(2))
  tab.set_frame_rate(4)
  for age in [4, 3] { date_cores(tab, age) }
  tab
}

// Held keys.

test "a held H takes one hint, and a fresh press takes another at once" {
  tab = open_tab("/")
  hold(tab, "h")
  expect status(tab).starts_with("The island can't have sunk 0 in age 1.")
  expect tab.texts(css(".ruled-out")) == ["0"] and tally(tab) == "Hints 1 · Misses 0"
  tab.press("h")
  expect status(tab)
    == "The island can't have sunk 1 in age 1. That age's rock would stop short of I2, which a core dates to it."
  expect tally(tab) == "Hints 2 · Misses 0"
}

test "a held E turns the eraser on" {
  tab = open_tab("/")
  hold(tab, "e")
  expect tab.attribute("Erase", "aria-pressed") == "true"
}

test "the switch leaves a hint showing, and a held X flips it once, even when it has the focus" {
  tab = open_tab("/")
  given = hint(tab)
  tab.click("Cross out")
  hold(tab, "x")
  expect not tab.is_checked("Cross out")
  tab.press("space")
  expect tab.is_checked("Cross out") and status(tab) == given
  tab.press_in("Age 1 sank 1", "enter")
  expect penciled(tab, 1) == "1" and logged(tab, 1) == ""
}

test "a held key fills once, and a fresh press fills again at once" {
  set_time_limit(2m)
  tab = open_two_fills_from_a_win()
  key = each("f", "enter", "space")
  tab.focus(role(:button, "Fill"))
  hold(tab, key, between_repeats: 400ms)
  expect settled_ages(tab) == 3
  tab.press(key)
  expect settled_ages(tab) == 4
}

test "the repeats of any shortcut but Undo and Redo change nothing" {
  set_time_limit(2m)
  command = each(commands.general.filter(it => it.id is not (:undo | :redo)) + commands.for_ages(2))
  tab = open_tab("/")

  // A second hint would show in a new game, and a second Fill once two ages are ready for it.
  if each(false, true) {
    for age in [2, 1] { date_cores(tab, age) }
  }

  tab.key_down(command.keys)
  shown = tab.screen()
  for _ in 0..3 {
    wait(300ms)
    tab.key_repeat(command.keys)
    expect tab.screen() == shown
  }
}

test "held Undo and Redo keys take a step at every repeat" {
  tab = open_tab("/")
  paint(tab, "A-2 B1 B2 C1 C2")
  tab.key_down("ctrl")
  hold(tab, "z")
  expect labels(tab, "A-2 B1 B2 C1 C2") == "1 - - - -"
  tab.key_down("shift")
  hold(tab, "z")
  expect labels(tab, "A-2 B1 B2 C1 C2") == "1 1 1 1 1"
}

// Double clicks on Hint and Fill.

test "a double click or tap takes one hint, and a press a second later takes another" {
  tab = open_tab("/")
  is_touch = each(false, true)
  if is_touch {
    for _ in 0..2 { tab.tap("Hint") }
  } else {
    tab.double_click("Hint")
  }

  expect status(tab).starts_with("The island can't have sunk 0 in age 1.")
  expect tally(tab) == "Hints 1 · Misses 0"
  wait(1s)
  if is_touch { tab.tap("Hint") } else { tab.click("Hint") }
  expect status(tab).starts_with("The island can't have sunk 1 in age 1.")
  expect tally(tab) == "Hints 2 · Misses 0"
}

fn press_hint(tab: BrowserTab, pointer: Pointer, x: F64, held_for: Duration = 0s) {
  if pointer == :finger {
    tab.finger_down("Hint", x, 15.0)
    wait(held_for)
    tab.finger_up()
  } else {
    tab.point_at("Hint", x, 15.0)
    tab.pointer_down()
    wait(held_for)
    tab.pointer_up()
  }
}

// What comes between two presses.
type Gap = nothing | pause | stray | long_pause | other_spot | log_entry | painting | fill_key

test "a second press on Hint counts unless it's soon, on the same spot and after no move" {
  set_time_limit(2m)
  (pointer, gap) = (each(Pointer.all), each(Gap.all))
  tab = open_tab("/")
  press_hint(tab, pointer, 15.0)
  var x = 15.0
  match gap {
    :nothing => {}
    :pause => wait(450ms)
    :stray => x += 12.0
    :long_pause => wait(550ms)
    :other_spot => x += 30.0
    :log_entry => tab.click("Age 2 sank 1")
    :painting => paint(tab, "B1")
    :fill_key => tab.press("f")
  }

  press_hint(tab, pointer, x)
  hints = if gap is :nothing | :pause | :stray { 1 } else { 2 }
  expect tally(tab) == "Hints {hints} · Misses 0" and tab.count(css(".ruled-out")) == hints
}

test "a long press on Hint takes one hint, and each quick key takes another" {
  set_time_limit(2m)
  tab = open_tab("/")
  key = each("h", "enter", "space")
  press_hint(tab, :mouse, 15.0, held_for: 1s)
  hold(tab, key)
  expect tally(tab) == "Hints 2 · Misses 0"
  for _ in 0..2 { tab.press(key) }
  expect tally(tab) == "Hints 4 · Misses 0"
}

test "F only ends a replay, and a double click fills once" {
  set_time_limit(2m)
  tab = open_two_fills_from_a_win()
  tab.click("Watch")
  wait(1s)
  tab.press("f")
  expect status(tab).starts_with("Age 2 is settled.") and labels(tab, "A0") == "-"
  tab.double_click("Fill")
  expect settled_ages(tab) == 3 and labels(tab, "A1") == "-"
  wait(1s)
  tab.click("Fill")
  expect settled_ages(tab) == 4
}

test "a slow double tap fills once" {
  set_time_limit(2m)
  tab = open_two_fills_from_a_win()
  tab.tap("Fill")
  wait(450ms)
  tab.tap("Fill")
  expect settled_ages(tab) == 3
}

test "a double click that wins, or that brings Fill back, presses nothing else" {
  set_time_limit(2m)
  tab = open_two_fills_from_a_win()
  tab.resize(each(320, 1000, 1280), 800)
  tab.click("Watch")
  wait(1s)
  tab.point_at("Back to the cores", 10.0, 15.0)
  tab.double_click("Back to the cores")
  expect settled_ages(tab) == 2
  wait(1s)
  tab.press("f")
  tab.double_click("Fill")
  expect settled_ages(tab) == 4 and tab.count(css("dialog")) == 0 and tab.address() == "/"
}

test "a double click that strays from Fill onto Hint takes no hint" {
  tab = open_tab("/")
  tab.resize(1280, 800)
  tab.point_at("Fill", tab.bounding_box("Fill").width - 4.0, 15.0)
  tab.pointer_down()
  tab.pointer_up()
  press_hint(tab, :mouse, 4.0)
  expect status(tab) == "Log how far the island sank in age 1 first."
  expect tally(tab) == "Hints 0 · Misses 0"
  wait(1s)
  press_hint(tab, :mouse, 4.0)
  expect status(tab).starts_with("The island can't have sunk 0 in age 1.")
  expect tally(tab) == "Hints 1 · Misses 0"
}

// Double clicks that end a replay.

test "a double click that ends a replay paints nothing, and a click a second later does" {
  tab = open_tab("/")
  paint_age(tab, 1)
  tab.click("Watch")
  wait(1s)
  point_at(tab, "A0")
  tab.double_click(css("#section"))
  expect status(tab).starts_with("Age 1 is settled.") and labels(tab, "A0") == "-"
  wait(1s)
  tab.click(block("A0"))
  expect labels(tab, "A0") == "2"
}

type Look = playing | paused | slider
type Gesture = click | drag | tap

fn press_on_a0(tab: BrowserTab, gesture: Gesture) {
  match gesture {
    :click => drag_through(tab, "A0")
    :drag => drag_through(tab, "A0 A1")
    :tap => {
      touch(tab, "A0", 1)
      tab.finger_up()
    }
  }
}

test "no press changes anything for half a second after one that ends any look at the past" {
  set_time_limit(3m)
  look = each(Look.all)
  tab = open_saved(first_game_settled_to(1))
  work = work_shown(tab)
  for gesture in Gesture.all {
    if look == :slider { tab.type("Age to look at", "0") } else { tab.click("Watch") }
    wait(1s)
    if look == :paused { tab.click("Pause") }
    expect status(tab).starts_with("The start.")

    // The presses that are ignored don't put off the first that counts.
    for pause in [0ms, 0ms, 200ms, 250ms] {
      wait(pause)
      press_on_a0(tab, gesture)
      expect (gesture, pause, work_shown(tab)) == (gesture, pause, work)
    }

    wait(60ms)
    press_on_a0(tab, gesture)
    expect labels(tab, "A0") == "2"
    tab.press("ctrl+z")
  }
}

// Double clicks that open or close a dialog.

type Work = one_label | one_entry | solved
type Slip = click | double_click | enter_twice | space_twice | held_enter

test "no slip on Start over loses any kind of work" {
  set_time_limit(3m)
  var game = first_game()
  match each(Work.all) {
    :one_label => date_all(edit game, "K1", 4)
    :one_entry => game.write_log(4, 0)
    :solved => for age in 1..=4 { settle(edit game, age) }
  }

  tab = open_saved(game)
  work = work_shown(tab)
  button = role(:button, "Start over")
  for slip in Slip.all {
    tab.focus(button)
    match slip {
      :click => tab.click(button)
      :double_click => tab.double_click(button)
      :enter_twice => press_all(tab, "enter enter")
      :space_twice => press_all(tab, "space space")
      :held_enter => hold(tab, "enter")
    }

    tab.reload()
    expect (slip, work_shown(tab)) == (slip, work)
  }
}

test "a double tap on a phone clears nothing, though Clear it comes up under the finger" {
  tab = open_tab("/")
  tab.click("Age 1 sank 2")
  tab.resize(360, 665)
  button = tab.bounding_box("Start over")
  tab.finger_down("Start over", 5.0, 15.0)
  tab.finger_up()
  answer = tab.bounding_box("Clear it")
  tab.finger_down("Clear it", button.x + 5.0 - answer.x, button.y + 15.0 - answer.y)
  tab.finger_up()
  expect log_total(tab) == "2 of 5 blocks"
  wait(1s)
  tab.tap("Clear it")
  expect log_total(tab) == "0 of 5 blocks"
}

test "no double click that closes a dialog paints behind it, and a later click there does" {
  set_time_limit(2m)

  // In each of these windows, the button is over a block that would take the brush's age.
  (code, age, width, height, opener, closer) = each(
    ("hard-1", 1, 1500, 1200, "How to play", "Back to the reef"),
    ("hard-1", 1, 1280, 1000, "Start over", "Keep playing"),
    ("hard-1", 1, 1280, 1000, "Start over", "Clear it"),
    ("easy-1", 4, 1000, 800, "Start over", "Keep playing"),
    ("easy-1", 4, 1280, 800, "Start over", "Clear it"),
  )
  tab = open_tab("/?atoll={code}")
  tab.resize(width, height)
  tab.click("Age {age} sank 1")
  blocks = tab.texts(css(".block"))
  tab.click(opener)
  button = tab.bounding_box(closer)
  expect tab.bounding_boxes(css(".block:not(.given)")).any(it => it.overlaps(button))
  tab.double_click(closer)
  expect tab.count(css("dialog")) == 0 and tab.texts(css(".block")) == blocks
  wait(1s)
  tab.pointer_down()
  tab.pointer_up()
  expect (closer, tab.texts(css(".block")) != blocks) == (closer, true)
}

test "a double click that closes the help doesn't press the Fill behind it" {
  set_time_limit(2m)
  tab = open_two_fills_from_a_win()
  tab.resize(320, 420)
  tab.hover("Hard")
  fill = tab.bounding_box("Fill")
  tab.press("?")
  tab.hover("Back to the reef")
  back = tab.bounding_box("Back to the reef")
  tab.point_at("Back to the reef", fill.x + 40.0 - back.x, fill.y + 18.0 - back.y)
  tab.double_click("Back to the reef")
  expect tab.count(css("dialog")) == 0 and settled_ages(tab) == 2
  wait(1s)
  tab.pointer_down()
  tab.pointer_up()
  expect settled_ages(tab) == 3
}
