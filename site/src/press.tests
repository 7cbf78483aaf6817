// Held keys and double clicks, as the page hears them.
import test_tabs { BrowserTab, css, open_tab, wait }
import ./commands
import ./player { Pointer, date_cores, hold, labels, paint, status, tally }

test "a held H takes one hint, and a fresh press takes another at once" with test_tabs {
  tab = open_tab("/")
  hold(tab, "h")
  expect status(tab).starts_with("The island can't have sunk 0 in age 1.")
  expect tab.texts(css(".crossed-out")) == ["0"] and tally(tab) == "Hints 1 · Misses 0"
  tab.press("h")
  expect status(tab)
    == "The island can't have sunk 1 in age 1. That age's rock would stop short of I2, which a core dates to it."
  expect tally(tab) == "Hints 2 · Misses 0"
}

test "a double click or tap takes one hint, and a press a second later takes another"
    with test_tabs {
  tab = open_tab("/")
  is_touch = each(false, true)
  if is_touch {
    for _ in 0..2 { tab.tap("Hint") }
  } else {
    tab.double_click("Hint")
  }

  expect status(tab).starts_with("The island can't have sunk 0 in age 1.")
  expect tally(tab) == "Hints 1 · Misses 0"
  wait(1s)
  if is_touch { tab.tap("Hint") } else { tab.click("Hint") }
  expect status(tab).starts_with("The island can't have sunk 1 in age 1.")
  expect tally(tab) == "Hints 2 · Misses 0"
}

test "a held E turns the eraser on" with test_tabs {
  tab = open_tab("/")
  hold(tab, "e")
  expect tab.attribute("Erase", "aria-pressed") == "true"
}

test "the repeats of any shortcut but Undo and Redo change nothing" with test_tabs {
  set_time_limit(2m)
  command = each(commands.general.filter(it => it.id is not (:undo | :redo)) + commands.for_ages(2))
  tab = open_tab("/")

  // A second hint would show in a new game, and a second Fill once two ages are ready for it.
  if each(false, true) {
    for age in [2, 1] { date_cores(tab, age) }
  }

  tab.key_down(command.keys)
  shown = tab.screen()
  for _ in 0..3 {
    wait(300ms)
    tab.key_repeat(command.keys)
    expect tab.screen() == shown
  }
}

test "held Undo and Redo keys take a step at every repeat" with test_tabs {
  tab = open_tab("/")
  paint(tab, "A-2 B1 B2 C1 C2")
  tab.key_down("ctrl")
  hold(tab, "z")
  expect labels(tab, "A-2 B1 B2 C1 C2") == "1 - - - -"
  tab.key_down("shift")
  hold(tab, "z")
  expect labels(tab, "A-2 B1 B2 C1 C2") == "1 1 1 1 1"
}

fn press_hint(tab: BrowserTab, pointer: Pointer, x: F64, held_for: Duration = 0s) {
  if pointer == :finger {
    tab.finger_down("Hint", x, 15.0)
    wait(held_for)
    tab.finger_up()
  } else {
    tab.point_at("Hint", x, 15.0)
    tab.pointer_down()
    wait(held_for)
    tab.pointer_up()
  }
}

// What comes between two presses.
type Gap = nothing | pause | stray | long_pause | other_spot | log_entry | painting | fill_key

test "a second press on Hint counts unless it's soon, on the same spot and after no move"
    with test_tabs {
  set_time_limit(2m)
  (pointer, gap) = (each(Pointer.all), each(Gap.all))
  tab = open_tab("/")
  press_hint(tab, pointer, 15.0)
  var x = 15.0
  match gap {
    :nothing => {}
    :pause => wait(450ms)
    :stray => x += 12.0
    :long_pause => wait(550ms)
    :other_spot => x += 30.0
    :log_entry => tab.click("Age 2 sank 1")
    :painting => paint(tab, "B1")
    :fill_key => tab.press("f")
  }

  press_hint(tab, pointer, x)
  hints = if gap is :nothing | :pause | :stray { 1 } else { 2 }
  expect tally(tab) == "Hints {hints} · Misses 0" and tab.count(css(".crossed-out")) == hints
}

test "a long press on Hint takes one hint, and each quick key takes another" with test_tabs {
  set_time_limit(2m)
  tab = open_tab("/")
  key = each("h", "enter", "space")
  press_hint(tab, :mouse, 15.0, held_for: 1s)
  hold(tab, key)
  expect tally(tab) == "Hints 2 · Misses 0"
  for _ in 0..2 { tab.press(key) }
  expect tally(tab) == "Hints 4 · Misses 0"
}
