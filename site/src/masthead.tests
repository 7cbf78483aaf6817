import test_tabs { css, open_tab, role }
import ./player { press_all }

with test_tabs

test "Enter twice on an arrow goes two atolls, and no. 1 hands the focus to Next atoll" {
  tab = open_tab("/")
  tab.focus(role(:link, "Next atoll"))
  press_all(tab, "enter enter")
  expect tab.texts(css(".which")) == ["No. 3"] and tab.is_focused(role(:link, "Next atoll"))
  tab.focus(role(:link, "Previous atoll"))
  press_all(tab, "enter enter")
  expect tab.texts(css(".which")) == ["No. 1"] and tab.is_focused(role(:link, "Next atoll"))
}
