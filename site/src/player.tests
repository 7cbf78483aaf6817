// Steps that the page tests share.
import json
import test_tabs { BrowserTab, css, open_blank_tab, wait }
import ./examples { blocks_by_age, core_blocks_by_age, first_history, spot }
import ./game { Game }
import ./notes { Notes }

pub type Pointer = mouse | finger

// A finger gets a touch screen, on which the page is styled differently.
pub fn open_for(pointer: Pointer, address: Str) -> BrowserTab {
  tab = open_blank_tab()
  if pointer == :finger { tab.add_touch_screen() }
  tab.visit(address)
  tab
}

// A page that's already open hears this as another tab's move.
pub fn store_game(tab: BrowserTab, atoll_code: Str, game: Game) {
  tab.store(:local, "notes/{atoll_code}", json.encode(Notes.of(game)))
}

// Opens the first atoll with a game that was saved earlier.
pub fn open_saved(game: Game) -> BrowserTab {
  tab = open_blank_tab()
  store_game(tab, "easy-1", game)
  tab.visit("/")
  tab
}

// The target for a block such as "C2".
pub fn block(name: Str) -> Text { css("#block-{spot(name).column}-{spot(name).row}") }

// What the named blocks show, with a dash for a blank one.
pub fn labels(tab: BrowserTab, names: Str) -> Text {
  shown = names.words().list().map(name => tab.texts(block(name)).join(""))
  shown.map(text => if text.is_empty() { "-" } else { text }).join(" ")
}

// An age's entry in the log, which is empty if it has none.
pub fn logged(tab: BrowserTab, age: Int) -> Text {
  tab.texts(css(".log .age-{age} .amounts [aria-pressed=true]")).join(" ")
}

pub fn penciled(tab: BrowserTab, age: Int) -> Text {
  tab.texts(css(".age-{age} .penciled")).join(" ")
}

pub fn log_total(tab: BrowserTab) -> Text { tab.texts(css(".total")).join(" ") }

pub fn settled_ages(tab: BrowserTab) -> Size { tab.count(css(".log .settled")) }

// Every label, and every entry in the log.
pub fn work_shown(tab: BrowserTab) -> List<Text> {
  tab.texts(css(".block, .total, .amounts [aria-pressed=true]"))
}

pub fn expect_labels(tab: BrowserTab, game: Game) {
  ages = game.stacks.flat_map(stack => stack.ages)
  expect tab.texts(css(".block")) == ages.map(age => if age is some(it) { "{it}" } else { "" })
}

// Moves the mouse to the middle of a block, or of the water where one would be.
pub fn point_at(tab: BrowserTab, name: Str) {
  (x, y) = middle(name)
  tab.point_at(css("#section"), x, y)
}

fn middle(name: Str) -> (F64, F64) {
  (F64(spot(name).column * 40 + 20), F64(17 - spot(name).row * 34))
}

pub fn drag_through(tab: BrowserTab, names: Str) {
  for index, name in names.words().list() {
    point_at(tab, name)
    if index == 0 { tab.pointer_down() }
  }

  tab.pointer_up()
}

pub fn touch(tab: BrowserTab, name: Str, finger: Int) {
  (x, y) = middle(name)
  tab.finger_down(css("#section"), x, y, finger: finger)
}

pub fn slide(tab: BrowserTab, name: Str, finger: Int) {
  (x, y) = middle(name)
  tab.finger_move(css("#section"), x, y, finger: finger)
}

pub fn press_all(tab: BrowserTab, keys: Str) {
  for key in keys.words() { tab.press(key) }
}

// Holds a key until it has repeated three times.
pub fn hold(tab: BrowserTab, key: Str, between_repeats: Duration = 0s) {
  tab.key_down(key)
  for _ in 0..3 {
    wait(between_repeats)
    tab.key_repeat(key)
  }

  tab.key_up(key)
}

pub fn status(tab: BrowserTab) -> Text { tab.texts(css(".coach [role=status]")).join(" ") }

// The wait keeps this click from being the rest of a double click.
pub fn hint(tab: BrowserTab) -> Text {
  wait(510ms)
  tab.click("Hint")
  status(tab)
}

pub fn is_ringed(tab: BrowserTab, names: Str) -> Bool {
  marked = names.words().list()
  tab.count(css(".ring")) == marked.size
    and marked.all(name => tab.count(css(".ring[data-place='{name}']")) == 1)
}

// What the picture from the air says that it shows.
pub fn caption(tab: BrowserTab) -> Text {
  "{tab.texts(css(".picture p")).join("")}. {tab.name_of(css(".picture svg"))}"
}

pub fn tally(tab: BrowserTab) -> Text { tab.texts(css(".tally")).join(" ") }

// Settles an age of the first atoll without Fill, by clicking each of its blocks that's blank.
pub fn paint_age(tab: BrowserTab, age: Int) {
  tab.click("Age {age} sank {first_history[age - 1]}")
  for name in blocks_by_age[age - 1].words() {
    if labels(tab, name) == "-" { tab.click(block(name)) }
  }
}

pub fn paint(tab: BrowserTab, names: Str) {
  for name in names.words() { tab.click(block(name)) }
}

// Logs an age of the first atoll rightly, and paints it in the cores alone.
pub fn date_cores(tab: BrowserTab, age: Int) {
  tab.click("Age {age} sank {first_history[age - 1]}")
  paint(tab, core_blocks_by_age[age - 1])
}

// Settles an age of the first atoll with Fill.
pub fn fill_age(tab: BrowserTab, age: Int) {
  date_cores(tab, age)
  tab.click("Fill")
}

pub fn start_over(tab: BrowserTab) {
  tab.click("Start over")
  tab.click("Clear it")
}
