import test_tabs { css, open_tab, role }
import ./player { press_all }

with test_tabs

test "Enter twice on an arrow goes two atolls, and no. 1 hands the focus to Next atoll" {
  tab = open_tab("/")
  tab.focus(role(:link, "Next atoll"))
  press_all(tab, "enter enter")
  expect tab.texts(css(".which")) == ["No. 3"] and tab.is_focused(role(:link, "Next atoll"))
  tab.focus(role(:link, "Previous atoll"))
  press_all(tab, "enter enter")
  expect tab.texts(css(".which")) == ["No. 1"] and tab.is_focused(role(:link, "Next atoll"))
}

type Use = enter | click

test "an arrow keeps the focus however it's used, and gives it to the other at either end" {
  set_time_limit(2m)
  use = each(Use.all)
  (previous, next) = (role(:link, "Previous atoll"), role(:link, "Next atoll"))
  for (start, arrow, other, step) in [(4, previous, next, -1), (996, next, previous, 1)] {
    tab = open_tab("/?atoll=easy-{start}")
    if use == :enter { tab.focus(arrow) }
    for taken in 1..=3 {
      if use == :enter { tab.press("enter") } else { tab.click(arrow) }
      expect tab.address() == "/?atoll=easy-{start + taken * step}"
      expect tab.is_focused(if taken == 3 { other } else { arrow })
    }

    // The shortcuts are heard from there, and are for the atoll that's now open.
    tab.press("h")
    expect tab.count(css(".ruled-out")) == 1
    tab.close()
  }
}

test "an arrow doesn't take the focus when an atoll is opened in another way" {
  tab = open_tab("/")
  expect tab.count(css(".stepper :focus")) == 0
  tab.click("Next atoll")
  expect tab.count(css(".stepper :focus")) == 1
  tab.click("Medium")
  expect tab.count(css(".stepper :focus")) == 0
  tab.back()
  expect tab.address() == "/?atoll=easy-2" and tab.count(css(".stepper :focus")) == 0
}
