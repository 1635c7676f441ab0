// Which windows there's room to draw. From far away, thousands may share a few hundred pixels.
import ./span { Span }
import ./viewport { Viewport }
import ./windows { Find }

// `index` is the window's place in the list, and `x` is the middle of the part that's in view.
// A pin that `is_crowded` has no room beside the others.
pub data Pin { key index: Size, columns: Span, x: F64, is_crowded: Bool = false }

// The windows in view, leaving out any that's within `room` pixels of a better one.
pub fn pins(found: [Find], frame: Viewport, room: F64) -> List<Pin> {
  visible = frame.visible()
  var kept = List<Pin>()
  for index, find in found {
    columns = find.columns
    if not columns.overlaps(visible) { continue }
    x = middle_in_view(columns, frame)
    if has_room(kept, x, room) { kept.push(Pin { index, columns, x }) }
  }

  kept
}

// Moves one window's pin to the columns that it has slid to. It neither hides another nor is
// hidden.
pub fn moving(kept: [Pin], index: Size, columns: Span, frame: Viewport, room: F64) -> List<Pin> {
  others = kept.filter(pin => pin.index != index)
  if not columns.overlaps(frame.visible()) { return others }
  x = middle_in_view(columns, frame)
  moved = Pin { index, columns, x, is_crowded: not has_room(others, x, room) }
  (others + [moved]).sorted_by(pin => pin.index)
}

fn middle_in_view(columns: Span, frame: Viewport) -> F64 {
  (max(frame.x_of(columns.start), 0.0) + min(frame.x_of(columns.end), frame.pixels)) / 2.0
}

fn has_room(kept: [Pin], x: F64, room: F64) -> Bool { kept.all(pin => (pin.x - x).abs() >= room) }

test "a better window keeps its place, and a worse one shows once there's room" {
  found = [100, 110, 500].map(start => Find { columns: Span { start, end: start + 10 }, margin: 1 })
  far = Viewport(1000, 1000.0)
  expect pins(found, far, 18.0).map(pin => (pin.index, pin.x)) == [(0, 105.0), (2, 505.0)]
  expect pins(found, far.centered_on(110.0, 10.0), 18.0).map(pin => pin.index) == [0, 1]
}

test "a slid window's pin moves, out of view too, and the others stay as they were" {
  found = [100, 200].map(start => Find { columns: Span { start, end: start + 10 }, margin: 1 })
  frame = Viewport(1000, 1000.0).centered_on(250.0, 2.0)
  kept = pins(found, frame, 18.0)
  expect moving(kept, 0, Span { start: 195, end: 205 }, frame, 18.0)
      .map(pin => (pin.index, pin.x, pin.is_crowded))
    == [(0, 400.0, true), (1, 410.0, false)]
  expect moving(kept, 1, Span { start: 600, end: 610 }, frame, 18.0) == kept[..1]
}
