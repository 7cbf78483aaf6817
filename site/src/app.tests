import test_tabs { css, open_blank_tab, open_tab, role }
import ./player {
  block, drag_through, labels, log_total, logged, paint_age, point_at, start_over, status,
}

with test_tabs

test "the section starts as blank rock, with what the cores show" {
  tab = open_tab("/")
  expect tab.count(css(".block")) == 44 and tab.count(css(".rig")) == 3
  expect tab.texts(css(".block text")) == ["2", "4", "4", "1", "3", "1", "4"]
  expect tab.attribute(css("#block-6--1"), "aria-label") == "G-1: age 1, sand, in a core"
  expect tab.attribute(css("#block-2-2"), "aria-label") == "C2: undated, coral, in a core"
  expect tab.attribute(css("#block-1-2"), "aria-label") == "B2: undated"
}

test "each level has its own size, and the address says which atoll is open" {
  tab = open_tab("/")
  expect tab.is_disabled("Previous atoll")
  tab.click("Hard")
  expect tab.count(css(".log li")) == 8 and log_total(tab) == "0 of 12 blocks"
  tab.click("Next atoll")
  expect tab.address() == "/?atoll=hard-2" and tab.texts(css(".which")) == ["No. 2"]
  expect tab.title() == "Hard no. 2 · Cores From an Atoll"
  tab.visit("/?atoll=medium-999")
  expect tab.count(css(".log li")) == 6 and tab.is_disabled("Next atoll")
}

test "a bare or mistaken address opens the atoll that was played last" {
  set_time_limit(2m)
  tab = open_tab("/?atoll=medium-7")
  tab.close()
  again = open_tab(each("/", "/?atoll=medium-0", "/?atoll=nowhere"))
  expect again.title() == "Medium no. 7 · Cores From an Atoll"
}

test "a reload keeps the atoll that's being played, though another was opened meanwhile" {
  tab = open_tab("/")
  open_tab("/?atoll=hard-3").close()
  tab.click("Age 1 sank 2")
  tab.reload()
  expect tab.title() == "Easy no. 1 · Cores From an Atoll"
}

test "every kind of move makes its atoll the last one played" {
  set_time_limit(2m)
  tab = open_tab("/?atoll=easy-1")
  for move in [block("B1"), "Age 1 sank 2", "Undo", "Redo", "Start over"] {
    other = open_tab("/?atoll=easy-2")
    tab.click(move)
    if move == "Start over" { tab.click("Clear it") }
    other.visit("/")
    expect other.title() == tab.title()
    other.close()
  }
}

test "each atoll keeps its own work, through a reload and a trip to another" {
  tab = open_tab("/")
  tab.click("Age 2 sank 1")
  drag_through(tab, "B3 D3")
  tab.click("Next atoll")
  expect labels(tab, "B3") == "-" and log_total(tab) == "0 of 5 blocks"
  tab.click("Previous atoll")
  tab.reload()
  expect labels(tab, "B3 D3") == "2 2" and log_total(tab) == "1 of 5 blocks"
}

test "starting over clears the work, and can be undone" {
  tab = open_tab("/")
  paint_age(tab, 1)
  tab.click("Hint")
  expect tab.count(css(".crossed-out")) == 1
  start_over(tab)
  expect tab.count(css(".crossed-out")) == 0
  expect labels(tab, "B1 I2") == "- 1" and log_total(tab) == "0 of 5 blocks"
  tab.click("Undo")
  tab.reload()
  expect tab.count(css(".block.set")) == 11
}

test "what Redo brings back is saved" {
  tab = open_tab("/")
  tab.click("Age 1 sank 3")
  tab.click("Undo")
  tab.click("Redo")
  tab.reload()
  expect log_total(tab) == "3 of 5 blocks"
}

test "a solved atoll is ticked, and its level then opens at the next one" {
  set_time_limit(2m)
  tab = open_tab("/")
  expect not tab.is_visible(role(:img, "Solved"))
  tab.click("Hint")
  for age in 1..=4 { paint_age(tab, age) }
  expect tab.is_visible(role(:img, "Solved"))
  expect tab.attribute("Sail on", "href") == "?atoll=easy-2"
  tab.click("Medium")
  tab.click("Easy")
  expect tab.address() == "/?atoll=easy-2" and not tab.is_visible(role(:img, "Solved"))
}

test "two tabs share one game, even while one of them is in the middle of a stroke" {
  first = open_tab("/")
  second = open_tab("/")
  first.click(block("B1"))
  point_at(first, "A-2")
  first.pointer_down()
  second.click(block("B2"))
  first.pointer_up()
  expect labels(first, "B1 B2 A-2") == "1 1 -" and labels(second, "B1 B2 A-2") == "1 1 -"
  expect first.is_disabled("Undo")
  second.click("Hard")
  expect first.title() == "Easy no. 1 · Cores From an Atoll"
}

test "the game can be played when its save is damaged and storage is full" {
  tab = open_blank_tab()
  tab.store(:local, "notes/easy-1", "not JSON")
  tab.visit("/")
  tab.set_storage_full(true)
  paint_age(tab, 1)
  expect status(tab).starts_with("Age 1 is settled.")
}

test "a save that was written by the first version still opens" {
  tab = open_blank_tab()
  tab.store(:local, "voyage", `{"solved":["easy-2"],"last":"easy-1"}`)
  tab.store(:local, "notes/easy-1", `{"ages":[[1,2,null,4],[null,null,3]],"log":[null,3,0,null]}`)
  tab.visit("/")
  expect labels(tab, "A-2 A-1 A0 A1 B3 C3") == "1 2 - 4 3 2"
  expect [1, 2, 3, 4].map(age => logged(tab, age)) == ["", "3", "0", ""]
  tab.click("Next atoll")
  expect tab.is_visible(role(:img, "Solved"))
}

test "the page survives random use" {
  set_time_limit(3m)
  tab = open_tab("/")
  tab.set_frame_rate(4)
  for age in 1..=each(0, 3) { paint_age(tab, age) }
  tab.run_random_steps(80)
}
