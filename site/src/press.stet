// Tells the rest of a double click or tap from a press that was aimed.

const double_click_ms = 500.0

// How many pixels a finger may stray between two taps.
const stray = 16.0

// The time is the press's own, in milliseconds, since a busy page may hear of it late.
pub data Press { time: F64, x: F64, y: F64 }

pub fn Press.of(event: PointerEvent) -> Press {
  Press { time: event.time_stamp, x: event.client_x, y: event.client_y }
}

pub fn Press.is_soon_after(self, first: Press) -> Bool { @time - first.time <= double_click_ms }

pub fn Press.repeats(self, first: Press) -> Bool {
  @is_soon_after(first) and (@x - first.x).abs() <= stray and (@y - first.y).abs() <= stray
}

test "a press repeats another only if it's both soon and near" {
  first = Press { time: 100.0, x: 50.0, y: 50.0 }
  expect Press { time: 600.0, x: 40.0, y: 60.0 }.repeats(first)
  expect not Press { ..first, time: 601.0 }.repeats(first)
  expect not Press { ..first, x: each(20.0, 80.0) }.repeats(first)
  expect not Press { ..first, y: each(20.0, 80.0) }.repeats(first)
}
