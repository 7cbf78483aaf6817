import test_tabs { css, open_tab }

with test_tabs

test "the section starts as blank rock, with what the cores show" {
  tab = open_tab("/")
  expect tab.count(css(".block")) == 44 and tab.count(css(".rig")) == 3
  expect tab.texts(css(".block text")) == ["2", "4", "4", "1", "3", "1", "4"]
  expect tab.attribute(css("#block-6--1"), "aria-label") == "G-1: age 1, sand, in a core"
  expect tab.attribute(css("#block-2-2"), "aria-label") == "C2: undated, coral, in a core"
  expect tab.attribute(css("#block-1-2"), "aria-label") == "B2: undated"
}
