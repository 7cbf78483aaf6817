// Held keys and double clicks, as the page hears them.
import test_tabs { BrowserTab, css, open_tab, wait }
import ./player { status, tally }

fn hold(tab: BrowserTab, key: Str) {
  tab.key_down(key)
  for _ in 0..3 { tab.key_repeat(key) }
  tab.key_up(key)
}

test "a held H takes one hint, and a fresh press takes another at once" with test_tabs {
  tab = open_tab("/")
  hold(tab, "h")
  expect status(tab).starts_with("The island can't have sunk 0 in age 1.")
  expect tab.texts(css(".crossed-out")) == ["0"] and tally(tab) == "Hints 1 · Misses 0"
  tab.press("h")
  expect status(tab)
    == "The island can't have sunk 1 in age 1. That age's rock would stop short of I2, which a core dates to it."
  expect tally(tab) == "Hints 2 · Misses 0"
}

test "a double click or tap takes one hint, and a press a second later takes another"
    with test_tabs {
  tab = open_tab("/")
  is_touch = each(false, true)
  if is_touch {
    for _ in 0..2 { tab.tap("Hint") }
  } else {
    tab.double_click("Hint")
  }

  expect status(tab).starts_with("The island can't have sunk 0 in age 1.")
  expect tally(tab) == "Hints 1 · Misses 0"
  wait(1s)
  if is_touch { tab.tap("Hint") } else { tab.click("Hint") }
  expect status(tab).starts_with("The island can't have sunk 1 in age 1.")
  expect tally(tab) == "Hints 2 · Misses 0"
}

test "a held E turns the eraser on" with test_tabs {
  tab = open_tab("/")
  hold(tab, "e")
  expect tab.attribute("Erase", "aria-pressed") == "true"
}
