// Saved games, and two tabs that share one.
import test_tabs { open_blank_tab, open_tab, role }
import ./player { block, drag_through, labels, log_total, logged, paint_age, point_at, status }

with test_tabs

test "each atoll keeps its own work, through a reload and a trip to another" {
  tab = open_tab("/")
  tab.click("Age 2 sank 1")
  drag_through(tab, "B3 D3")
  tab.click("Next atoll")
  expect labels(tab, "B3") == "-" and log_total(tab) == "0 of 5 blocks"
  tab.click("Previous atoll")
  tab.reload()
  expect labels(tab, "B3 D3") == "2 2" and log_total(tab) == "1 of 5 blocks"
}

test "what Redo brings back is saved" {
  tab = open_tab("/")
  tab.click("Age 1 sank 3")
  tab.click("Undo")
  tab.click("Redo")
  tab.reload()
  expect log_total(tab) == "3 of 5 blocks"
}

test "two tabs share one game, even while one of them is in the middle of a stroke" {
  first = open_tab("/")
  second = open_tab("/")
  first.click(block("B1"))
  point_at(first, "A-2")
  first.pointer_down()
  second.click(block("B2"))
  first.pointer_up()
  expect labels(first, "B1 B2 A-2") == "1 1 -" and labels(second, "B1 B2 A-2") == "1 1 -"
  expect first.is_disabled("Undo")
  second.click("Hard")
  expect first.title() == "Easy no. 1 · Cores From an Atoll"
}

test "the game can be played when its save is damaged and storage is full" {
  tab = open_blank_tab()
  tab.store(:local, "notes/easy-1", "not JSON")
  tab.visit("/")
  tab.set_storage_full(true)
  paint_age(tab, 1)
  expect status(tab).starts_with("Age 1 is settled.")
}

test "a save that was written by the first version still opens" {
  tab = open_blank_tab()
  tab.store(:local, "voyage", `{"solved":["easy-2"],"last":"easy-1"}`)
  tab.store(:local, "notes/easy-1", `{"ages":[[1,2,null,4],[null,null,3]],"log":[null,3,0,null]}`)
  tab.visit("/")
  expect labels(tab, "A-2 A-1 A0 A1 B3 C3") == "1 2 - 4 3 2"
  expect [1, 2, 3, 4].map(age => logged(tab, age)) == ["", "3", "0", ""]
  tab.click("Next atoll")
  expect tab.is_visible(role(:img, "Solved"))
}
