import test_tabs { css, open_tab }
import ./player { paint_age, status }

with test_tabs

test "the coach asks for a smaller sinking when the log's sea would be above today's" {
  set_time_limit(2m)
  tab = open_tab("/")
  for age in 1..=2 { paint_age(tab, age) }
  tab.click("Age 3 sank 3")
  expect status(tab)
    == "Age 2 is settled. By your log, the sea of age 3 would be above today's. Choose a smaller sinking."
  tab.click("Age 3 sank 2")
  expect status(tab)
    .starts_with("Age 2 is settled. By your log, the sea of age 3 reached the top of row 5. Paint")
}

test "the puzzle is won when the last age settles" {
  set_time_limit(2m)
  tab = open_tab("/")
  for age in 1..=4 { paint_age(tab, age) }
  expect status(tab)
    == "Every block is dated! In 4 ages the island sank 5 blocks, and left an atoll. "
      + "Solved unaided, it has earned a star."
  expect tab.count(css(".block.set")) == 44
}
