import random
import test_tabs { BrowserTab, open_tab }
import ./examples { blocks_by_age, date_all, first_game, spot }
import ./player { block, expect_labels, logged, open_saved, settled_ages }

type Step = paint | erase | log | hint | undo | redo | start_over | reload | log_in_other_tab

// The games that Undo and Redo would bring back, with the nearest last. With each is whether the
// step between was Start over's.
data Model { game: Game, earlier: List<(Game, Bool)> = [], later: List<(Game, Bool)> = [] }

fn Model.move_to(edit self, take next: Game, clears: Bool = false) {
  if next == @game { return }
  @earlier.push((replace(edit @game, next), clears))
  @later.clear()
}

// The rules of a move are proved, so this is about how the page strings moves together. It begins
// one entry in the log short of settling age 1, so that Undo often has to go back past that.
test "moves, Undo, Redo, reloads and a second tab agree with a plain list of games" with test_tabs {
  set_time_limit(3m)
  var rng = random.new(each(1..=4))
  var model = Model { game: first_game() }
  date_all(edit model.game, blocks_by_age[0], 1)
  tab = open_saved(model.game)
  other = open_tab("/")
  steps: List<Step> = [:paint, :paint, :log, :log, :undo, :undo, :undo, :redo, :redo] + Step.all
  for _ in 0..40 {
    var next = model.game
    age = rng.between(next.settled() + 1, 3)
    place = ["A-2", "A-1", "A0", "B3", "C3"][rng.below(5)]
    sinking = Sinking(rng.between(2, 3))
    entry = if next.log[age - 1] == sinking { none } else { some(sinking) }
    match steps[rng.below(steps.size)] {
      :paint => {
        tab.click("Paint age {age}")
        tab.click(block(place))
        _ = if next.age_at(spot(place)) == age {
          next.erase(spot(place))
        } else {
          next.date(spot(place), age)
        }

        model.move_to(next)
      }
      :erase => {
        tab.click("Erase")
        tab.click(block(place))
        tab.click("Erase")
        _ = next.erase(spot(place))
        model.move_to(next)
      }
      :log => {
        tab.click("Age {age} sank {sinking}")
        next.write_log(age, entry)
        model.move_to(next)
      }
      :hint => tab.click("Hint")
      :undo => if model.earlier.pop() is some((game, clears)) {
        tab.click("Undo")
        model.later.push((replace(edit model.game, game), clears))
      }
      :redo => if model.later.pop() is some((game, clears)) {
        tab.click("Redo")
        if clears { tab.click("Clear it") }
        model.earlier.push((replace(edit model.game, game), clears))
      }
      :start_over => {
        tab.click("Start over")
        if next != Game(next.puzzle) { tab.click("Clear it") }
        model.move_to(Game(next.puzzle), clears: true)
      }
      :reload => {
        tab.reload()
        model = Model { game: next }
      }
      :log_in_other_tab => {
        other.click("Age {age} sank {sinking}")
        next.write_log(age, entry)
        model = Model { game: next }
      }
    }

    expect_to_show(tab, model.game)
    expect_to_show(other, model.game)
    expect tab.is_disabled("Undo") == model.earlier.is_empty()
    expect tab.is_disabled("Redo") == model.later.is_empty()
  }
}

fn expect_to_show(tab: BrowserTab, game: Game) {
  expect_labels(tab, game)
  expect settled_ages(tab) == game.settled()
  for index, entry in game.log {
    expect logged(tab, index + 1) == if entry is some(sinking) { "{sinking}" } else { "" }
  }
}
