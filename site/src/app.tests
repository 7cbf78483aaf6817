import test_tabs { css, open_tab, role }
import ./player { block, log_total, paint_age }

with test_tabs

test "each level has its own size, and the address says which atoll is open" {
  tab = open_tab("/")
  expect tab.is_disabled("Previous atoll")
  tab.click("Hard")
  expect tab.count(css(".log li")) == 8 and log_total(tab) == "0 of 12 blocks"
  tab.click("Next atoll")
  expect tab.address() == "/?atoll=hard-2" and tab.texts(css(".which")) == ["No. 2"]
  expect tab.title() == "Hard no. 2 · Cores From an Atoll"
  tab.visit("/?atoll=medium-999")
  expect tab.count(css(".log li")) == 6 and tab.is_disabled("Next atoll")
}

test "a bare or mistaken address opens the atoll that was played last" {
  set_time_limit(2m)
  tab = open_tab("/?atoll=medium-7")
  tab.close()
  again = open_tab(each("/", "/?atoll=medium-0", "/?atoll=nowhere"))
  expect again.title() == "Medium no. 7 · Cores From an Atoll"
}

test "a reload keeps the atoll that's being played, though another was opened meanwhile" {
  tab = open_tab("/")
  open_tab("/?atoll=hard-3").close()
  tab.click("Age 1 sank 2")
  tab.reload()
  expect tab.title() == "Easy no. 1 · Cores From an Atoll"
}

test "every kind of move makes its atoll the last one played" {
  set_time_limit(2m)
  tab = open_tab("/?atoll=easy-1")
  for move in [block("B1"), "Age 1 sank 2", "Undo", "Redo", "Start over"] {
    other = open_tab("/?atoll=easy-2")
    tab.click(move)
    if move == "Start over" { tab.click("Clear it") }
    other.visit("/")
    expect other.title() == tab.title()
    other.close()
  }
}

test "a solved atoll is ticked, and its level then opens at the next one" {
  set_time_limit(2m)
  tab = open_tab("/")
  expect not tab.is_visible(role(:img, "Solved"))
  tab.click("Hint")
  for age in 1..=4 { paint_age(tab, age) }
  expect tab.is_visible(role(:img, "Solved"))
  expect tab.attribute("Sail on", "href") == "?atoll=easy-2"
  tab.click("Medium")
  tab.click("Easy")
  expect tab.address() == "/?atoll=easy-2" and not tab.is_visible(role(:img, "Solved"))
}

test "the page survives random use" {
  set_time_limit(3m)
  tab = open_tab("/")
  tab.set_frame_rate(4)
  for age in 1..=each(0, 3) { paint_age(tab, age) }
  tab.run_random_steps(80)
}
