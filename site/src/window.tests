// How the page fits its window, in each layout.
import test_tabs { BrowserTab, css, open_blank_tab, open_tab, wait }
import ./examples { copy_answer }
import ./game { Game }
import ./level { Atoll }
import ./player { Pointer, log_total, logged, open_for, penciled, status, store_game, tally }
import ./setter

with test_tabs

// The widths at which layouts.css changes the layout, in em.
const changes_of_layout: List<F64> = [27.5, 35.0, 53.75, 62.5, 75.0]
const pixels_in_an_em = 16.0

// Some phones, a small tablet, a laptop and a large monitor.
const common_widths: List<Int> = [320, 340, 360, 375, 390, 480, 481, 600, 1280, 2560]

const widths = (common_widths + changes_of_layout.flat_map(em => either_side_of(em))).sorted()

fn either_side_of(em: F64) -> List<Int> {
  pixels = (em * pixels_in_an_em).to_int() else panic("{em} isn't a width")
  [pixels, pixels + 1]
}

const layouts: [u8] = embed "../layouts.css"

test "these tests know every width at which the layout changes" {
  var found = Set<Text>()
  for line in layouts.utf8_lossy().lines().filter(it => it.starts_with("@media")) {
    for condition in line.replace(")", "").split('(') {
      if not condition.contains("width") { continue }
      for word in condition.words() {
        if word[0].is_digit() { found.add(word.replace(",", "")) }
      }
    }
  }

  expect found == Set.of(changes_of_layout.map(em => "{em}em"))
}

test "the largest atoll fits a phone, and its whole log fits a small laptop" {
  tab = open_tab("/?atoll=hard-1")
  tab.resize(360, 740)
  expect not tab.overflows_horizontally(css("html"))
  tab.resize(1280, 680)
  log = tab.bounding_box(css(".log"))
  expect log.y + log.height <= 680.0
}

test "the way to the next atoll fits the narrowest phone" {
  tab = open_tab("/?atoll=hard-912")
  tab.resize(320, 568)
  expect not tab.overflows_horizontally(css("html"))
}

test "no level is wider than the window, at either side of each change of layout" {
  set_time_limit(2m)
  code = "{each("easy", "medium", "hard")}-912"
  tab = open_blank_tab()
  tab.store(:local, "voyage", `{"solved":["easy-912","medium-912","hard-912"],"last":""}`)
  tab.visit("/?atoll={code}")
  for width in widths {
    tab.resize(width, 700)
    expect not tab.overflows_horizontally(css("html"))
  }
}

test "the tools keep their size, in one row inside their panel, from 320 pixels wide" {
  set_time_limit(2m)
  tab = open_for(each(Pointer.all), "/")
  for width in widths {
    tab.resize(width, 700)
    panel = tab.bounding_box(css(".coach"))
    tools = tab.bounding_boxes(css(".tools button"))
    var left = panel.x
    for tool in tools {
      expect tool.x >= left - 0.1 and tool.width >= 32.0 and (tool.y - tools[0].y).abs() < 2.0
      left = tool.x + tool.width
    }

    expect tools.size == 6 and left <= panel.x + panel.width
    expect not tab.overflows_horizontally(css("html")) and panel.x * 2.0 + panel.width <= F64(width)
  }
}

test "the longest next step and a long tally fit beside the tools, from 320 pixels wide" {
  set_time_limit(2m)
  tab = open_for(each(Pointer.all), "/?atoll=hard-1")
  tab.store(:local, "tally/hard-1", `{"hints":128}`)
  tab.click("Age 1 sank 1")
  expect tally(tab) == "Hints 128 · Misses 0"
  for width in widths {
    tab.resize(width, 700)
    words = tab.bounding_box(css(".coach p"))
    tools = tab.bounding_box(css(".tools"))
    counts = tab.bounding_box(css(".tally"))
    panel = tab.bounding_box(css(".coach"))

    // The words keep clear of the panel's bottom border and padding.
    expect (width, words.y + words.height < panel.y + panel.height - 5.5) == (width, true)
    expect not counts.overlaps(words) and not counts.overlaps(tools)
    expect width <= 860 or not panel.overlaps(tab.bounding_box(css(".margin")))
    expect counts.x + counts.width <= panel.x + panel.width
    expect counts.y + counts.height <= panel.y + panel.height
  }
}

test "a finger crosses out on the narrowest phone, and the switch fits at every width" {
  set_time_limit(2m)
  tab = open_for(:finger, "/?atoll=hard-12")
  tab.resize(320, 568)
  tab.tap("Cross out")
  tab.tap("Age 1 sank 2")
  expect penciled(tab, 1) == "2" and logged(tab, 1) == ""
  for width in widths {
    tab.resize(width, 680)
    expect not tab.overflows_horizontally(css("html"))
    expect not tab.overflows_horizontally(css(".log"))
    label = tab.bounding_box(css(".log label"))
    expect label.height >= 32.0
    expect not tab.bounding_boxes(css(".log h2, .total, .log li")).any(it => it.overlaps(label))
  }
}

// Where the log's numbers are on the page, however far it's scrolled.
fn number_spots(tab: BrowserTab) -> List<(F64, F64)> {
  top = tab.bounding_box(css(".page")).y
  tab.bounding_boxes(css(".amounts button")).map(it => (it.x, it.y - top))
}

fn expect_readable(tab: BrowserTab) {
  words = tab.bounding_box(css(".coach p"))
  panel = tab.bounding_box(css(".coach"))
  expect panel.y < words.y and words.y + words.height < panel.y + panel.height
  expect not tab.bounding_boxes(css(".tools, .tally")).any(it => it.overlaps(words))

  // In one column the words' box doesn't grow with its text, so a long sentence could spill out.
  for part in tab.bounding_boxes(css(".coach p, .coach p *")) {
    expect part.y + part.height <= words.y + words.height
  }
}

test "on a narrow phone, the log's numbers stay under the finger" {
  set_time_limit(2m)
  tab = open_for(:finger, "/")
  tab.resize(each(320, 360, 375), 640)
  spots = number_spots(tab)
  tab.tap("Age 1 sank 2")
  expect number_spots(tab) == spots
  wait(1s)
  tab.tap("Age 1 sank 2")
  expect log_total(tab) == "0 of 5 blocks"
  for button in ["Age 1 sank 2", "Hint", "Fill", "Age 1 sank 3", "Hint"] {
    wait(1s)
    tab.tap(button)
    expect number_spots(tab) == spots
    expect_readable(tab)
  }
}

// Hard no. 113 has the longest hint of any atoll, against a sinking of 0 in age 5.
test "whatever the coach says, it can be read, and the log stays put and close to the section" {
  set_time_limit(3m)
  tab = open_for(each(Pointer.all), "/?atoll=hard-113")
  tab.set_frame_rate(4)
  spots = widths.map(width => {
    tab.resize(width, 640)
    number_spots(tab)
  })

  tab.click("Age 1 sank 2")
  expect_steady(tab, spots, "it counts as a miss.")
  tab.click("Fill")
  expect_steady(tab, spots, "doesn't match your log for age 1.")
  tab.click("Hint")
  expect_steady(tab, spots, "Change the marked blocks to match.")

  var game = Game(setter.set(Atoll { level: :hard, number: 113 }))
  for age in 1..=4 { copy_answer(edit game, age) }
  store_game(tab, "hard-113", game)
  expect_steady(tab, spots, "in age 5, and log it.")
  tab.click("Age 5 sank 0")
  tab.click("Hint")
  expect_steady(tab, spots, "A5 or J8 or M10 or M11 or M9 or J7.")
  tab.type("Age to look at", "1")
  expect_steady(tab, spots, "of sand.")
}

fn expect_steady(tab: BrowserTab, spots: [List<(F64, F64)>], ending: Str) {
  expect status(tab).ends_with(ending)
  for at, width in widths {
    tab.resize(width, 640)
    expect (width, ending, number_spots(tab)) == (width, ending, spots[at])
    expect_readable(tab)
    section = tab.bounding_box(css(".stage"))
    expect tab.bounding_box(css(".log")).y - (section.y + section.height) < 200.0
  }
}
