import test_tabs { BrowserTab, css, open_tab, wait }
import ./examples { copy_answer }
import ./game { Game }
import ./level { Atoll }
import ./player {
  Pointer, block, drag_through, labels, log_total, open_for, paint_age, status, store_game,
}
import ./setter

with test_tabs

fn tags_on(tab: BrowserTab, row: Int) -> List<Text> {
  tab.texts(css(".sea-line[data-row='{row}'] text"))
}

test "the log adds up, and draws each sea that it implies" {
  tab = open_tab("/")
  expect log_total(tab) == "0 of 5 blocks" and tab.count(css(".shallows")) == 0
  expect tags_on(tab, 0) == ["start"] and tags_on(tab, 5) == ["4"]
  tab.click("Age 4 sank 1")
  tab.click("Age 1 sank 3")
  expect tags_on(tab, 3) == ["1"] and tags_on(tab, 4) == ["3"]
  expect tab.attribute(css(".sea-line[data-row='3']"), "transform") == "translate(0 -102)"
  expect tab.attribute(css(".shallows"), "data-row") == "3"
  expect tab.count(css(".block.shallow")) == 11
  tab.click("Age 2 sank 0")
  expect tags_on(tab, 3) == ["1", "2"]
  expect log_total(tab) == "4 of 5 blocks" and tab.count(css(".total.danger")) == 0
}

test "a log that can't add up is flagged, and a number comes out when it's pressed again" {
  tab = open_tab("/")
  tab.click("Age 1 sank 3")
  tab.click("Age 2 sank 3")
  expect tab.texts(css(".total.danger")) == ["6 of 5 blocks"]
  tab.click("Age 2 sank 3")
  expect log_total(tab) == "3 of 5 blocks"
  for age in 2..=4 { tab.click("Age {age} sank 0") }
  expect tab.texts(css(".total.danger")) == ["3 of 5 blocks"]
  tab.click("Undo")
  expect tab.count(css(".total.danger")) == 0
}

test "an age that's right sets, shows what it's made of, and hands the brush to the next" {
  tab = open_tab("/")
  paint_age(tab, 1)
  expect tab.count(css(".block.set")) == 11 and tab.count(css(".block.set .sand")) == 6
  expect tab.name_of(block("B2")) == "B2: age 1, coral, settled"
  expect tab.is_disabled("Age 1 sank 1") and tab.is_disabled("Paint age 1")
  expect status(tab)
    .starts_with("Age 1 is settled. Work out from the cores how far the island sank in age 2")
  tab.click("Age 2 sank 2")
  expect status(tab).contains("the sea of age 2 reached the top of row 4.")
  drag_through(tab, "B1 B3")
  expect labels(tab, "B1 B2 B3") == "1 1 2"
  expect status(tab) == "Age 1 is settled, so its rock can't be changed."
}

test "the right blocks don't set under a wrong log" {
  tab = open_tab("/")
  paint_age(tab, 1)
  tab.click("Undo")
  tab.click("Age 1 sank 1")
  tab.click(block("K-2"))
  expect labels(tab, "K-2") == "1" and tab.count(css(".block.set")) == 0
  tab.click("Age 1 sank 2")
  expect tab.count(css(".block.set")) == 11
}

test "the puzzle is won when the last age settles" {
  set_time_limit(2m)
  tab = open_tab("/")
  for age in 1..=4 { paint_age(tab, age) }
  expect status(tab)
    == "Every block is dated! In 4 ages the island sank 5 blocks, and left an atoll. "
      + "Solved unaided, it has earned a star."
  expect tab.count(css(".block.set")) == 44
}

// Where the log's numbers are on the page, however far it's scrolled.
fn number_spots(tab: BrowserTab) -> List<(F64, F64)> {
  top = tab.bounding_box(css(".page")).y
  tab.bounding_boxes(css(".amounts button")).map(it => (it.x, it.y - top))
}

fn expect_readable(tab: BrowserTab) {
  words = tab.bounding_box(css(".coach p"))
  panel = tab.bounding_box(css(".coach"))
  expect panel.y < words.y and words.y + words.height < panel.y + panel.height
  expect not tab.bounding_boxes(css(".tools, .tally")).any(it => it.overlaps(words))

  // A box that scrolled would be shorter than the text in it.
  for part in tab.bounding_boxes(css(".coach p, .coach p *")) {
    expect part.y + part.height <= words.y + words.height
  }
}

test "on a narrow phone, the log's numbers stay under the finger" {
  set_time_limit(2m)
  tab = open_for(:finger, "/")
  tab.resize(each(320, 360, 375), 640)
  spots = number_spots(tab)
  tab.tap("Age 1 sank 2")
  expect number_spots(tab) == spots
  wait(1s)
  tab.tap("Age 1 sank 2")
  expect log_total(tab) == "0 of 5 blocks"
  for button in ["Age 1 sank 2", "Hint", "Fill", "Age 1 sank 3", "Hint"] {
    wait(1s)
    tab.tap(button)
    expect number_spots(tab) == spots
    expect_readable(tab)
  }
}

const widths: List<Int> = [320, 340, 375, 390, 440, 441, 480, 481, 600, 860, 861, 1001, 1201]

// Hard no. 113 has the longest hint of any atoll, against a sinking of 0 in age 5.
test "whatever the coach says, it can be read, and the log stays put and close to the section" {
  set_time_limit(3m)
  tab = open_for(each(Pointer.all), "/?atoll=hard-113")
  tab.set_frame_rate(4)
  spots = widths.map(width => {
    tab.resize(width, 640)
    number_spots(tab)
  })

  tab.click("Age 1 sank 2")
  expect_steady(tab, spots, "it counts as a miss.")
  tab.click("Fill")
  expect_steady(tab, spots, "doesn't match your log for age 1.")
  tab.click("Hint")
  expect_steady(tab, spots, "Change the marked blocks to match.")

  var game = Game(setter.set(Atoll { level: :hard, number: 113 }))
  for age in 1..=4 { copy_answer(edit game, age) }
  store_game(tab, "hard-113", game)
  expect_steady(tab, spots, "in age 5, and log it.")
  tab.click("Age 5 sank 0")
  tab.click("Hint")
  expect_steady(tab, spots, "A5 or J8 or M10 or M11 or M9 or J7.")
  tab.type("Age to look at", "1")
  expect_steady(tab, spots, "of sand.")
}

fn expect_steady(tab: BrowserTab, spots: [List<(F64, F64)>], ending: Str) {
  expect status(tab).ends_with(ending)
  for at, width in widths {
    tab.resize(width, 640)
    expect (width, ending, number_spots(tab)) == (width, ending, spots[at])
    expect_readable(tab)
    section = tab.bounding_box(css(".stage"))
    expect tab.bounding_box(css(".log")).y - (section.y + section.height) < 200.0
  }
}
