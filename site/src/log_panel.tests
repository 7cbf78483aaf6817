import test_tabs { BrowserTab, css, open_tab }
import ./player { block, drag_through, labels, log_total, paint_age, status }

with test_tabs

fn tags_on(tab: BrowserTab, row: Int) -> List<Text> {
  tab.texts(css(".sea-line[data-row='{row}'] text"))
}

test "the log adds up, and draws each sea that it implies" {
  tab = open_tab("/")
  expect log_total(tab) == "0 of 5 blocks" and tab.count(css(".shallows")) == 0
  expect tags_on(tab, 0) == ["start"] and tags_on(tab, 5) == ["4"]
  tab.click("Age 4 sank 1")
  tab.click("Age 1 sank 3")
  expect tags_on(tab, 3) == ["1"] and tags_on(tab, 4) == ["3"]
  expect tab.attribute(css(".sea-line[data-row='3']"), "transform") == "translate(0 -102)"
  expect tab.attribute(css(".shallows"), "data-row") == "3"
  expect tab.count(css(".block.shallow")) == 11
  tab.click("Age 2 sank 0")
  expect tags_on(tab, 3) == ["1", "2"]
  expect log_total(tab) == "4 of 5 blocks" and tab.count(css(".total.danger")) == 0
}

test "a log that can't add up is flagged, and a number comes out when it's pressed again" {
  tab = open_tab("/")
  tab.click("Age 1 sank 3")
  tab.click("Age 2 sank 3")
  expect tab.texts(css(".total.danger")) == ["6 of 5 blocks"]
  tab.click("Age 2 sank 3")
  expect log_total(tab) == "3 of 5 blocks"
  for age in 2..=4 { tab.click("Age {age} sank 0") }
  expect tab.texts(css(".total.danger")) == ["3 of 5 blocks"]
  tab.click("Undo")
  expect tab.count(css(".total.danger")) == 0
}

test "an age that's right sets, shows what it's made of, and hands the brush to the next" {
  tab = open_tab("/")
  paint_age(tab, 1)
  expect tab.count(css(".block.set")) == 11 and tab.count(css(".block.set .sand")) == 6
  expect tab.name_of(block("B2")) == "B2: age 1, coral, settled"
  expect tab.is_disabled("Age 1 sank 1") and tab.is_disabled("Paint age 1")
  expect status(tab)
    .starts_with("Age 1 is settled. Work out from the cores how far the island sank in age 2")
  tab.click("Age 2 sank 2")
  expect status(tab).contains("the sea of age 2 reached the top of row 4.")
  drag_through(tab, "B1 B3")
  expect labels(tab, "B1 B2 B3") == "1 1 2"
  expect status(tab) == "Age 1 is settled, so its rock can't be changed."
}

test "the right blocks don't set under a wrong log" {
  tab = open_tab("/")
  paint_age(tab, 1)
  tab.click("Undo")
  tab.click("Age 1 sank 1")
  tab.click(block("K-2"))
  expect labels(tab, "K-2") == "1" and tab.count(css(".block.set")) == 0
  tab.click("Age 1 sank 2")
  expect tab.count(css(".block.set")) == 11
}
