import test_tabs { css, open_tab }
import ./player { status }

with test_tabs

test "the help shows what grows at each depth, and keeps its keys from the game" {
  tab = open_tab("/")
  tab.click("How to play")
  expect tab.texts(css(".depths text"))
    == ["0 deep: nothing", "1 deep: coral", "2 deep: coral", "3 deep: sand", "4 deep: sand"]
  expect tab.count(css(".depths g.coral")) == 3 and tab.count(css(".depths g.sand")) == 2
  tab.press("h")
  tab.click("Back to the reef")
  expect tab.count(css("dialog")) == 0 and tab.count(css(".ruled-out")) == 0
  tab.press("h")
  tab.press("?")
  expect tab.count(css("dialog")) == 1 and tab.count(css(".ruled-out")) == 1
}

test "the coach and the help teach Fill, and say that a miss counts" {
  tab = open_tab("/")
  tab.click("Age 1 sank 2")
  expect status(tab).ends_with("then Fill. If it doesn't set, it counts as a miss.")
  tab.click("How to play")
  expect tab.has_text(css("dialog"), "Fill carries the oldest unsettled age across")
  expect tab.has_text(css("dialog"), "that counts as a miss")
}

test "the help tells of the Cross out switch and its key" {
  tab = open_tab("/")
  tab.click("How to play")
  expect tab.has_text(css("dialog"), "switch on Cross out in the log")
  tab.click(css("dialog summary"))
  expect tab.has_text(css("dialog .shortcuts"), "Cross out")
}
