import test_tabs { BrowserTab, css, open_blank_tab, open_tab }
import ./examples { first_game_settled_to }
import ./player {
  fill_age, hint, logged, open_saved, paint, press_all, settled_ages, start_over, status,
  store_game, tally,
}

with test_tabs

fn win(tab: BrowserTab) {
  for age in 1..=4 { fill_age(tab, age) }
  expect status(tab).starts_with("Every block is dated!")
}

test "a hint counts unless it's already up, and two tabs add to one tally" {
  set_time_limit(2m)
  tab = open_tab("/")
  expect tally(tab) == "Hints 0 · Misses 0"
  for _ in 0..2 { _ = hint(tab) }
  tab.click("Age 1 sank 3")
  for _ in 0..2 { _ = hint(tab) }
  expect tally(tab) == "Hints 3 · Misses 0"
  given = status(tab)
  other = open_tab("/")
  other.click("Hint")
  expect tally(tab) == "Hints 4 · Misses 0" and tally(other) == "Hints 4 · Misses 0"
  expect status(tab) == given and not tab.is_disabled("Undo")
  start_over(tab)
  for button in ["Undo", "Redo", "Keep playing"] { tab.click(button) }
  tab.reload()
  expect logged(tab, 1) == "3"
  expect tally(tab) == "Hints 4 · Misses 0"
  tab.click("Next atoll")
  expect tally(tab) == "Hints 0 · Misses 0"
}

test "a column's hint is still up when it's half followed or under a refusal" {
  tab = open_tab("/")
  tab.click("Age 1 sank 2")
  paint(tab, "A-2")
  tab.click("Hint")
  paint(tab, "B1")
  press_all(tab, "h f h")
  expect status(tab).starts_with("In age 1, column B") and tally(tab) == "Hints 1 · Misses 0"
  paint(tab, "B2")
  tab.click("Hint")
  expect tally(tab) == "Hints 2 · Misses 0"
}

test "a miss counts once across tabs, reloads and Start over, and leaves a question open" {
  set_time_limit(2m)
  tab = open_tab("/?atoll=medium-1")
  other = open_tab("/?atoll=medium-1")
  tab.click("Age 1 sank 1")
  tab.click("Fill")
  tab.click("Start over")
  press_all(other, "f h")
  expect tab.count(css("dialog")) == 1 and tally(tab) == "Hints 1 · Misses 1"
  tab.click("Clear it")
  tab.reload()
  tab.click("Age 1 sank 1")
  tab.click("Fill")
  expect status(tab).starts_with("Age 1 didn't set") and tally(other) == "Hints 1 · Misses 1"
}

test "a tally isn't work for Start over to ask about" {
  tab = open_tab("/")
  tab.click("Hint")
  tab.click("Start over")
  expect tab.count(css("dialog")) == 0 and tally(tab) == "Hints 1 · Misses 0"
}

test "the first win fixes the tally, in every tab" {
  set_time_limit(2m)
  tab = open_tab("/")
  other = open_tab("/")
  tab.click("Hint")
  win(tab)
  tab.press("ctrl+z")
  other.click("Hint")
  expect tally(other) == "Hints 1 · Misses 0"
  start_over(tab)
  fill_age(tab, 1)
  tab.click("Age 2 sank 3")
  paint(tab, "G0 I3")
  tab.click("Fill")
  expect status(tab).starts_with("Age 2 didn't set") and tally(tab) == "Hints 1 · Misses 0"
}

test "a tally goes on counting while storage is full, and is saved once there's room" {
  tab = open_tab("/")
  tab.click("Hint")
  tab.set_storage_full(true)
  press_all(tab, "h h")
  expect tally(tab) == "Hints 3 · Misses 0"
  tab.set_storage_full(false)
  tab.press("h")
  tab.reload()
  expect tally(tab) == "Hints 4 · Misses 0"
}

test "a game from before there were tallies starts at zero" {
  tab = open_saved(first_game_settled_to(1))
  expect status(tab).starts_with("Age 1 is settled.") and tally(tab) == "Hints 0 · Misses 0"
}

test "a tally that's saved today still opens" {
  tab = open_blank_tab()
  tab.store(:local, "tally/easy-1", `{"hints":2,"misses":[{"age":2,"sinking":3}],"is_fixed":true}`)
  tab.visit("/")
  tab.click("Hint")
  expect tally(tab) == "Hints 2 · Misses 1"
}

// The name of the tick or the star beside the atoll's number.
fn badge(tab: BrowserTab) -> Text {
  target = css(".which [role=img]")
  if tab.count(target) == 0 { "" } else { tab.name_of(target) }
}

test "a win with no hint and no miss earns a star, which is for good" {
  set_time_limit(2m)
  tab = open_tab("/")
  other = open_tab("/")
  tab.click("Fill")
  expect badge(tab) == ""
  win(tab)
  expect status(tab).ends_with("Solved unaided, it has earned a star.")
  expect tally(tab) == "Hints 0 · Misses 0" and badge(tab) == "Solved unaided"
  expect badge(other) == "Solved unaided"
  start_over(tab)
  expect not status(tab).contains("star")
  tab.click("Hint")
  tab.reload()
  expect tally(tab) == "Hints 0 · Misses 0" and badge(tab) == "Solved unaided"
  tab.click("Next atoll")
  expect badge(tab) == ""
}

type Aid = hint | miss | hint_in_other_tab

test "a hint or a miss before the first win leaves a tick, though it's cleared away" {
  set_time_limit(2m)
  tab = open_tab("/")
  fill_age(tab, 1)
  aid = each(Aid.all)
  match aid {
    :hint => tab.click("Hint")
    :hint_in_other_tab => open_tab("/").click("Hint")
    :miss => {
      tab.click("Age 2 sank 3")
      paint(tab, "G0 I3")
      tab.click("Fill")
    }
  }

  for _ in 0..2 {
    start_over(tab)
    tab.reload()
    win(tab)
    expect badge(tab) == "Solved" and not status(tab).contains("star")
    expect tally(tab) == if aid == :miss { "Hints 0 · Misses 1" } else { "Hints 1 · Misses 0" }
  }
}

test "an atoll that was solved before there were tallies keeps its tick, and gets no more" {
  set_time_limit(2m)
  game = first_game_settled_to(4)
  (has_tick, has_game) = each((true, true), (true, false), (false, true))
  tab = open_blank_tab()
  if has_tick {
    tab.store(:local, "voyage", `{"solved":["easy-1"],"last":"easy-1"}`)
  }

  if has_game { store_game(tab, "easy-1", game) }
  tab.visit("/")
  expect badge(tab) == "Solved" and tally(tab) == ""
  if has_game { start_over(tab) } else { tab.click("Hint") }
  win(tab)
  expect badge(tab) == "Solved" and tally(tab) == "" and not status(tab).contains("star")
  tab.reload()
  expect badge(tab) == "Solved" and tally(tab) == ""
}

test "a damaged tally earns no star" {
  set_time_limit(2m)
  tab = open_blank_tab()
  tab.store(:local, "tally/easy-1", `{"hints":3,"mis`)
  tab.visit("/")
  win(tab)
  expect badge(tab) == "Solved" and tally(tab) == ""
}

test "damage to the saved ticks drops one until its atoll is opened, and leaves its star" {
  set_time_limit(2m)
  tab = open_tab("/")
  win(tab)
  tab.click("Next atoll")
  ticks = tab.stored(:local, "voyage") else panic("no ticks were saved")
  tab.store(:local, "voyage", ticks[..ticks.size - 5])
  tab.visit("/?atoll=medium-1")
  tab.click("Easy")
  expect tab.address() == "/?atoll=easy-1"
  expect settled_ages(tab) == 4 and badge(tab) == "Solved unaided"
  tab.click("Medium")
  expect tab.attribute("Easy", "href") == "?atoll=easy-2"
}
