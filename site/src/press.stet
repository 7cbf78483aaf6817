// Tells the rest of a double click or tap from a press that was aimed.

const double_click_ms = 500.0

// How many pixels a finger may stray between two taps.
const stray = 16.0

// The time is the press's own, in milliseconds, since a busy page may hear of it late.
pub data Press { time: F64, x: F64, y: F64 }

pub fn Press.of(event: PointerEvent) -> Press {
  Press { time: event.time_stamp, x: event.client_x, y: event.client_y }
}

fn Press.is_soon_after(self, first: Press) -> Bool { @time - first.time <= double_click_ms }

fn Press.repeats(self, first: Press) -> Bool {
  @is_soon_after(first) and (@x - first.x).abs() <= stray and (@y - first.y).abs() <= stray
}

// The presses after which the rest of a double click would do harm:
// - A dialog closes at the first half, so the second would paint the block behind it.
// - The island slides back when a replay ends, so no block is where it seems to be.
// - Fill would fill the next age too, and Hint would give another. The two count as one tool, since
//   a double tap can stray from one onto the other.
pub table FirstPress | covers_every_spot: Bool | outlasts_a_move: Bool {
  in_dialog          | false                   | true
  ending_replay      | true                    | true
  on_tool            | false                   | false
}

// The latest press of each kind.
pub type DoubleClicks { firsts: Map<FirstPress, Press> = Map() }

pub fn DoubleClicks.new() -> DoubleClicks { DoubleClicks {} }

pub fn DoubleClicks.begin(edit self, kind: FirstPress, press: Press) { @firsts[kind] = press }

pub fn DoubleClicks.is_rest_of(self, kind: FirstPress, press: Press) -> Bool {
  first = @firsts.get(kind) else return false
  if kind.covers_every_spot { press.is_soon_after(first) } else { press.repeats(first) }
}

pub fn DoubleClicks.note_move(edit self) { @firsts.retain((kind, _) => kind.outlasts_a_move) }

test "a press repeats another only if it's both soon and near" {
  first = Press { time: 100.0, x: 50.0, y: 50.0 }
  expect Press { time: 600.0, x: 40.0, y: 60.0 }.repeats(first)
  expect not Press { ..first, time: 601.0 }.repeats(first)
  expect not Press { ..first, x: each(20.0, 80.0) }.repeats(first)
  expect not Press { ..first, y: each(20.0, 80.0) }.repeats(first)
}

test "only a replay's double click covers every spot, and only a tool's ends at a move" {
  kind = each(FirstPress.all)
  first = Press { time: 100.0, x: 50.0, y: 50.0 }
  var clicks = DoubleClicks()
  clicks.begin(kind, first)
  for other in FirstPress.all { expect clicks.is_rest_of(other, first) == (other == kind) }
  expect not clicks.is_rest_of(kind, Press { ..first, time: 601.0 })
  expect clicks.is_rest_of(kind, Press { ..first, x: 300.0 }) == (kind == :ending_replay)
  clicks.note_move()
  expect clicks.is_rest_of(kind, first) == (kind != :on_tool)
}
