// Start over, and the question that comes before clearing.
import test_tabs { css, open_tab, role, wait }
import ./player {
  labels, log_total, paint_age, point_at, press_all, start_over, status, work_shown,
}

with test_tabs

test "starting over clears the work, and can be undone" {
  tab = open_tab("/")
  paint_age(tab, 1)
  tab.click("Hint")
  expect tab.count(css(".ruled-out")) == 1
  start_over(tab)
  expect tab.count(css(".ruled-out")) == 0
  expect labels(tab, "B1 I2") == "- 1" and log_total(tab) == "0 of 5 blocks"
  tab.click("Undo")
  tab.reload()
  expect tab.count(css(".block.set")) == 11
}

test "one press of Start over and a reload lose none of three settled ages" {
  set_time_limit(2m)
  tab = open_tab("/")
  for age in 1..=3 { paint_age(tab, age) }
  tab.click("Start over")
  tab.reload()
  expect status(tab).starts_with("Age 3 is settled.")
}

test "Start over asks once there's work, Escape keeps it, and Clear it can be undone" {
  set_time_limit(2m)
  tab = open_tab("/")
  tab.click("Start over")
  expect tab.count(css("dialog")) == 0
  paint_age(tab, 1)
  tab.click("Start over")
  expect tab.texts(css("dialog button")) == ["Keep playing", "Clear it"]
  expect tab.is_focused("Keep playing")
  tab.press("ctrl+z")
  tab.press("escape")
  expect tab.count(css("dialog")) == 0
  tab.reload()
  expect status(tab).starts_with("Age 1 is settled.")
  start_over(tab)
  expect labels(tab, "B1") == "-" and log_total(tab) == "0 of 5 blocks"
  tab.click("Undo")
  expect status(tab).starts_with("Age 1 is settled.")
}

test "Redo of Clear it asks too, and Keep playing leaves it and the later steps to redo" {
  set_time_limit(2m)
  tab = open_tab("/")
  tab.click("Age 1 sank 2")
  start_over(tab)
  tab.click("Age 1 sank 3")
  for _ in 0..2 {
    press_all(tab, "ctrl+z ctrl+z")
    tab.click("Redo")
    expect tab.texts(css("dialog button")) == ["Keep playing", "Clear it"]
    tab.click("Keep playing")
    press_all(tab, "ctrl+shift+z ctrl+shift+z")
    expect tab.count(css("dialog")) == 1 and log_total(tab) == "2 of 5 blocks"
    tab.click("Clear it")
    expect log_total(tab) == "0 of 5 blocks"
    tab.click("Redo")
    expect tab.count(css("dialog")) == 0 and log_total(tab) == "3 of 5 blocks"
  }
}

test "Redo doesn't ask about another step that leaves the atoll blank" {
  tab = open_tab("/")
  for _ in 0..2 { tab.click("Age 1 sank 2") }
  for button in ["Start over", "Undo", "Redo"] { tab.click(button) }
  expect tab.count(css("dialog")) == 0 and log_total(tab) == "0 of 5 blocks"
}

test "Redo's question outlasts another tab's hint, and is withdrawn by its move" {
  tab = open_tab("/")
  other = open_tab("/")
  tab.click("Age 1 sank 2")
  start_over(tab)
  press_all(tab, "ctrl+z ctrl+shift+z")
  other.click("Hint")
  expect tab.count(css("dialog")) == 1
  other.click("Age 2 sank 1")
  expect tab.count(css("dialog")) == 0 and log_total(tab) == "3 of 5 blocks"
}

test "no key or press changes the game behind the question, nor does a drag that was under way" {
  set_time_limit(2m)
  tab = open_tab("/")
  tab.click("Age 2 sank 1")
  point_at(tab, "B1")
  tab.pointer_down()
  tab.press_in("Start over", "enter")
  expect tab.count(css("dialog")) == 1
  work = work_shown(tab)
  tab.point_at(css("dialog"), -300.0, -60.0)
  tab.pointer_up()

  // A press beside the question lands over the section, and takes the focus off the answers.
  for presses_beside in [false, true] {
    if presses_beside {
      tab.point_at(css("dialog"), -40.0, 40.0)
      tab.pointer_down()
      tab.pointer_up()
    }

    for key in "ctrl+z ctrl+shift+z f h e x 3 ? delete shift+up".words() {
      tab.press(key)
      expect (key, work_shown(tab), tab.count(css("dialog"))) == (key, work, 1)
    }
  }

  tab.click("Keep playing")
  expect work_shown(tab) == work and labels(tab, "B1 B2 B3") == "2 - -"
  expect tab.attribute("Paint age 2", "aria-pressed") == "true"
  expect tab.count(css(".ring")) == 0 and not tab.is_checked("Cross out")
}

test "a change from another tab withdraws the question" {
  tab = open_tab("/")
  other = open_tab("/")
  tab.click("Age 1 sank 2")
  tab.click("Start over")
  expect tab.count(css("dialog")) == 1
  other.click("Age 2 sank 1")
  expect tab.count(css("dialog")) == 0 and log_total(tab) == "3 of 5 blocks"
  start_over(tab)
  expect log_total(other) == "0 of 5 blocks"
}

test "one Escape keeps playing, though the button's tooltip was showing" {
  tab = open_tab("/")
  tab.click("Age 1 sank 2")
  button = role(:button, "Start over")
  tab.hover(button)
  wait(1s)
  expect tab.is_visible(role(:tooltip))
  tab.click(button)
  wait(1s)
  tab.press("escape")
  expect tab.count(css("dialog")) == 0 and tab.is_focused(button)
  expect log_total(tab) == "2 of 5 blocks"
}
