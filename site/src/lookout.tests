import test_tabs { css, open_tab }
import ./player { caption, paint_age }

with test_tabs

test "the picture from the air follows the settled ages, from a volcano to an atoll" {
  set_time_limit(2m)
  tab = open_tab("/")
  expect tab.texts(css(".picture h2")) == ["Frigatebird Atoll"]
  expect caption(tab) == "Before age 1. From the air: a volcanic island"
  expect tab.count(css(".terrace.land")) == 2
  paint_age(tab, 1)
  expect caption(tab) == "After age 1. From the air: a reef at the surface"
  expect tab.count(css(".terrace.land")) == 0 and tab.count(css(".picture .palm")) == 0
  for age in 2..=4 { paint_age(tab, age) }
  expect tab.count(css(".picture .palm")) == 12
}
