import test_tabs { css, open_tab }

with test_tabs

test "the help shows what grows at each depth, and keeps its keys from the game" {
  tab = open_tab("/")
  tab.click("How to play")
  expect tab.texts(css(".depths text"))
    == ["0 deep: nothing", "1 deep: coral", "2 deep: coral", "3 deep: sand", "4 deep: sand"]
  expect tab.count(css(".depths g.coral")) == 3 and tab.count(css(".depths g.sand")) == 2
  tab.press("h")
  tab.click("Back to the reef")
  expect tab.count(css("dialog")) == 0 and tab.count(css(".crossed-out")) == 0
  tab.press("h")
  tab.press("?")
  expect tab.count(css("dialog")) == 1 and tab.count(css(".crossed-out")) == 1
}
