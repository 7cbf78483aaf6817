import test_tabs { BrowserTab, css, open_tab }
import ./player { settle }

with test_tabs

fn caption(tab: BrowserTab) -> Text {
  "{tab.texts(css(".picture p")).join("")}. {tab.name_of(css(".picture svg"))}"
}

test "the picture from the air follows the settled ages, from a volcano to an atoll" {
  tab = open_tab("/")
  expect tab.texts(css(".picture h2")) == ["Frigatebird Atoll"]
  expect caption(tab) == "Before age 1. From the air: a volcanic island"
  expect tab.count(css(".terrace.land")) == 2
  settle(tab, 1)
  expect caption(tab) == "After age 1. From the air: a reef at the surface"
  expect tab.count(css(".terrace.land")) == 0 and tab.count(css(".picture .palm")) == 0
  for age in 2..=4 { settle(tab, age) }
  expect tab.count(css(".picture .palm")) == 12
}
