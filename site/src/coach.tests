import test_tabs { css, open_tab, role }
import ./player { paint, paint_age, settled_ages, status }

with test_tabs

test "the coach asks for a smaller sinking when the log's sea would be above today's" {
  set_time_limit(2m)
  tab = open_tab("/")
  for age in 1..=2 { paint_age(tab, age) }
  tab.click("Age 3 sank 3")
  expect status(tab)
    == "Age 2 is settled. By your log, the sea of age 3 would be above today's. Choose a smaller sinking."
  tab.click("Age 3 sank 2")
  expect status(tab)
    .starts_with("Age 2 is settled. By your log, the sea of age 3 reached the top of row 5. Paint")
}

test "the puzzle is won when the last age settles" {
  set_time_limit(2m)
  tab = open_tab("/")
  for age in 1..=4 { paint_age(tab, age) }
  expect status(tab)
    == "Every block is dated! In 4 ages the island sank 5 blocks, and left an atoll. "
      + "Solved unaided, it has earned a star."
  expect tab.count(css(".block.set")) == 44
}

test "a win on a level's last atoll has no Sail on, and leaves Start over as the only tool" {
  set_time_limit(2m)
  tab = open_tab("/?atoll=easy-999")
  for index, (sinking, names) in [(2, "A-1"), (1, "H1"), (0, "A1"), (2, "H4 H5")] {
    tab.click("Age {index + 1} sank {sinking}")
    paint(tab, names)
    tab.press("f")
  }

  expect settled_ages(tab) == 4 and tab.is_visible(role(:img, "Solved unaided"))
  expect tab.count(css(".tools > *")) == 1 and tab.name_of(css(".tools > *")) == "Start over"
}
