import test_tabs { css, open_tab }
import ./player { labels, settle, status }

with test_tabs

test "one press of Start over and a reload lose none of three settled ages" {
  set_time_limit(2m)
  tab = open_tab("/")
  for age in 1..=3 { settle(tab, age) }
  tab.click("Start over")
  tab.reload()
  expect status(tab).starts_with("Age 3 is settled.")
}

test "Start over asks once there's work, Escape keeps it, and Clear it can be undone" {
  set_time_limit(2m)
  tab = open_tab("/")
  tab.click("Start over")
  expect tab.count(css("dialog")) == 0
  settle(tab, 1)
  tab.click("Start over")
  expect tab.texts(css("dialog button")) == ["Keep playing", "Clear it"]
  expect tab.is_focused("Keep playing")
  tab.press("ctrl+z")
  tab.press("escape")
  expect tab.count(css("dialog")) == 0
  tab.reload()
  expect status(tab).starts_with("Age 1 is settled.")
  tab.click("Start over")
  tab.click("Clear it")
  expect labels(tab, "B1") == "-" and tab.texts(css(".total")) == ["0 of 5 blocks"]
  tab.click("Undo")
  expect status(tab).starts_with("Age 1 is settled.")
}
