import test_tabs { BrowserTab, css, open_tab, role }
import ./examples { first_game, spot }
import ./player {
  block, drag_through, expect_labels, fill_age, labels, open_for, paint, point_at, press_all, slide,
  status, touch,
}

with test_tabs

test "the section starts as blank rock, with what the cores show" {
  tab = open_tab("/")
  expect tab.count(css(".block")) == 44 and tab.count(css(".rig")) == 3
  expect tab.texts(css(".block text")) == ["2", "4", "4", "1", "3", "1", "4"]
  expect tab.attribute(css("#block-6--1"), "aria-label") == "G-1: age 1, sand, in a core"
  expect tab.attribute(css("#block-2-2"), "aria-label") == "C2: undated, coral, in a core"
  expect tab.attribute(css("#block-1-2"), "aria-label") == "B2: undated"
}

test "a click dates a block, and a second click clears it" {
  tab = open_tab("/")
  tab.click("Paint age 2")
  tab.click(block("B3"))
  expect labels(tab, "B2 B3 B4 A1") == "- 2 - -"
  tab.click(block("B3"))
  expect labels(tab, "B3") == "-"
}

test "a fast drag dates every block on its way, skips a core's dates, and is one step to undo" {
  tab = open_tab("/")
  tab.click("Paint age 3")
  drag_through(tab, "A4 J4")
  expect labels(tab, "B4 C4 D4 H4 I4 B5 B3") == "3 4 3 3 4 - -"
  tab.click("Undo")
  expect labels(tab, "B4 C4 D4 H4") == "- 4 - -" and tab.is_disabled("Undo")
  tab.click("Redo")
  expect labels(tab, "B4 C4 D4 H4") == "3 4 3 3" and tab.is_disabled("Redo")
}

test "a fast drag that overshoots the left edge dates every block on its way" {
  tab = open_tab("/")
  tab.click("Paint age 3")
  point_at(tab, "F0")
  tab.pointer_down()
  tab.point_at(css("#section"), -20.0, 17.0)
  tab.pointer_up()
  expect labels(tab, "A0 E0 F0 G0") == "3 3 3 -"
}

// Each drag is one jump between a block and the scenery beyond an edge or a corner.
test "a drag into or out of the section dates just the blocks in its way, in every direction" {
  set_time_limit(2m)
  is_inward = each(false, true)
  tab = open_tab("/")
  tab.click("Paint age 3")
  for (across, up) in [(-1, 0), (1, 0), (0, -1), (0, 1), (-1, -1), (-1, 1), (1, -1), (1, 1)] {
    for name in ["B2", "F0", "J1"] {
      var expected = first_game()
      var column: Int = spot(name).column, row = spot(name).row
      var ends = [(column, row), (column, row)]
      while 0 <= column <= 10 and -2 <= row <= 5 {
        _ = expected.date(puzzle.Place { column, row }, 3)
        column += across
        row += up
      }

      ends[if is_inward { 0 } else { 1 }] = (column, row)
      for index, (end_column, end_row) in ends {
        tab.point_at(css("#section"), F64(end_column * 40 + 20), F64(17 - end_row * 34))
        if index == 0 { tab.pointer_down() }
      }

      tab.pointer_up()
      expect_labels(tab, expected)
      tab.press("ctrl+z")
    }
  }
}

test "a drag that starts on a block of the brush's age keeps that block" {
  tab = open_tab("/")
  tab.click(block("B1"))
  drag_through(tab, "B1 B2 B1")
  expect labels(tab, "B1 B2") == "1 1"
}

test "the page refuses to put younger rock under older, and says which block is in the way" {
  tab = open_tab("/")
  tab.click("Paint age 3")
  tab.click(block("C1"))
  expect labels(tab, "C1") == "-" and tab.is_disabled("Undo")
  expect status(tab) == "Younger rock never lies under older rock, and C3 above it is older."
  tab.click("Paint age 1")
  drag_through(tab, "H5 I5")
  expect labels(tab, "H5 I5") == "1 -"
  expect status(tab) == "Younger rock never lies under older rock, and I4 below it is younger."
}

test "the eraser clears the player's dates and not a core's" {
  tab = open_tab("/")
  tab.click("Paint age 2")
  drag_through(tab, "B3 D3")
  tab.click("Erase")
  drag_through(tab, "C3 D3")
  expect labels(tab, "B3 C3 D3") == "2 2 -"
  expect status(tab) == "The core has already dated that block to age 2."
}

test "the mouse paints nothing once it's let go, or with its other button" {
  tab = open_tab("/")
  drag_through(tab, "B1")
  point_at(tab, "B2")
  tab.right_click(block("A0"))
  expect labels(tab, "B1 B2 A0") == "1 - -"
}

// When a menu takes the release, as after a Mac's Ctrl-click, this is all that the page hears.
fn miss_release(tab: BrowserTab) { tab.fire_event(css("#section"), "lostpointercapture") }

test "the mouse stops painting when its release is missed" {
  tab = open_tab("/")
  point_at(tab, "B1")
  tab.pointer_down()
  miss_release(tab)
  point_at(tab, "B4")
  expect labels(tab, "B1 B2 B3 B4") == "1 - - -"
}

type Ending = release | missed_release | help | hint | eraser | other_brush

test "however a drag ends, it paints no more, is saved, and is one step to undo" {
  set_time_limit(2m)
  tab = open_tab("/")
  other = open_tab("/")
  point_at(tab, "B1")
  tab.pointer_down()
  point_at(tab, "B2")
  match each(Ending.all) {
    :release => tab.pointer_up()
    :missed_release => miss_release(tab)
    :help => {
      tab.press("?")
      tab.pointer_up()
      tab.press("escape")
    }
    :hint => tab.press("h")
    :eraser => tab.press("e")
    :other_brush => tab.press("2")
  }

  point_at(tab, "B4")
  expect labels(tab, "B1 B2 B3 B4") == "1 1 - -" and labels(other, "B1 B2 B3 B4") == "1 1 - -"
  tab.press("ctrl+z")
  expect labels(tab, "B1 B2") == "- -" and tab.is_disabled("Undo")
}

test "a finger paints while a second one taps, and an interrupted touch paints nothing" {
  tab = open_for(:finger, "/")
  touch(tab, "B1", 1)
  touch(tab, "K0", 2)
  tab.finger_up(finger: 2)
  slide(tab, "B3", 1)
  tab.finger_up(finger: 1)
  expect labels(tab, "B1 B2 B3 K0") == "1 1 1 -"
  touch(tab, "A-2", 1)
  slide(tab, "A0", 1)
  expect labels(tab, "A-2 A-1 A0") == "1 1 1"
  tab.cancel_touch()
  expect labels(tab, "A-2 A-1 A0 B1") == "- - - 1"
}

test "a pinch paints nothing" {
  tab = open_for(:finger, "/")
  touch(tab, "E0", 1)
  touch(tab, "G0", 2)
  slide(tab, "K0", 2)
  tab.finger_up(finger: 1)
  tab.finger_up(finger: 2)
  expect labels(tab, "E0 G0 J0 K0") == "- - - -"
}

test "the keyboard picks a brush, moves over the blocks, paints, erases and undoes" {
  tab = open_tab("/")
  tab.focus(css("#section"))
  press_all(tab, "left down space up 2 enter")
  expect labels(tab, "A-2 A-1 A0") == "1 2 -" and tab.count(css(".cursor")) == 1
  press_all(tab, "1 shift+right shift+up shift+right")
  expect labels(tab, "B1 B2 C2 C1") == "1 1 1 -"
  expect tab.attribute(css("#section"), "aria-activedescendant") == "block-2-2"
  press_all(tab, "delete left e space")
  expect labels(tab, "B1 B2 C2") == "1 - -"
  press_all(tab, "ctrl+z ctrl+z ctrl+shift+z")
  expect labels(tab, "B1 B2 C2") == "1 1 -"
}

test "a click doesn't move the cursor, and a second Space neither clears a block nor is a step" {
  tab = open_tab("/")
  paint(tab, "A-2 E1")
  tab.press("delete")
  expect labels(tab, "A-2 E1") == "- 1"
  for _ in 0..2 {
    tab.press("space")
    expect labels(tab, "A-2 E1") == "1 1"
  }

  tab.click("Undo")
  expect labels(tab, "A-2 E1") == "- 1"
}

test "a settled age's key swaps the eraser for the open age, and a key past the last does nothing" {
  tab = open_tab("/")
  fill_age(tab, 1)
  press_all(tab, "e 1 5")
  expect tab.attribute("Erase", "aria-pressed") == "false"
  paint(tab, "B3")
  expect labels(tab, "B3") == "2"
}

test "the cursor comes back with the focus when the help is closed" {
  tab = open_tab("/")
  tab.focus(css("#section"))
  press_all(tab, "right ? escape")
  expect tab.is_focused(css("#section")) and tab.count(css(".cursor")) == 1
}

test "for a player with only keys, the cursor shows just when the section has the focus" {
  set_time_limit(2m)
  moves = ["tab", "shift+tab", "? escape", "right", "h"]
  tab = open_tab("/")
  for first in moves {
    for second in moves {
      tab.focus(role(:link, "Next atoll"))
      for move in ["tab", first, second] {
        press_all(tab, move)
        expect tab.count(css(".cursor")) == if tab.is_focused(css("#section")) { 1 } else { 0 }
      }
    }
  }
}

test "Undo in the middle of a drag takes back that drag, and ends it" {
  tab = open_tab("/")
  tab.click(block("A-2"))
  point_at(tab, "B1")
  tab.pointer_down()
  point_at(tab, "B2")
  tab.press("ctrl+z")
  point_at(tab, "B3")
  tab.pointer_up()
  expect labels(tab, "A-2 B1 B2 B3") == "1 - - -"
}

test "a block lines up with its row's number and its column's letter, and a pipe ends at its core" {
  tab = open_tab("/")
  top = tab.bounding_box(css("#block-6-2 .stone"))
  number = tab.bounding_box(css(".rulers text:nth-child(5)", text: "2"))
  letter = tab.bounding_box(css(".rulers text", text: "G"))
  expect top.y < number.y + number.height / 2.0 < top.y + top.height
  expect top.x < letter.x + letter.width / 2.0 < top.x + top.width

  // The lagoon's floor at G is three rows under the rig.
  expect tab.attribute(css(".rig[transform='translate(260 -170)'] .pipe"), "d") == "M0 -44V102"
}
