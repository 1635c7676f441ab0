// Which windows there's room to draw. From far away, thousands may share a few hundred pixels.
import ./span { Span }
import ./viewport { Viewport }
import ./windows { Find }

// `index` is the window's place in the list, and `x` is the middle of the part that's in view.
pub data Pin { key index: Size, columns: Span, x: F64 }

// The windows in view, leaving out any that's within `room` pixels of a better one.
pub fn pins(found: [Find], frame: Viewport, room: F64) -> List<Pin> {
  visible = frame.visible()
  var kept = List<Pin>()
  for index, find in found {
    columns = find.columns
    if not columns.overlaps(visible) { continue }
    x = (max(frame.x_of(columns.start), 0.0) + min(frame.x_of(columns.end), frame.pixels)) / 2.0
    if kept.all(pin => (pin.x - x).abs() >= room) { kept.push(Pin { index, columns, x }) }
  }

  kept
}

test "a better window keeps its place, and a worse one shows once there's room" {
  found = [100, 110, 500].map(start => Find { columns: Span { start, end: start + 10 }, margin: 1 })
  far = Viewport(1000, 1000.0)
  expect pins(found, far, 18.0).map(pin => (pin.index, pin.x)) == [(0, 105.0), (2, 505.0)]
  expect pins(found, far.centered_on(110.0, 10.0), 18.0).map(pin => pin.index) == [0, 1]
}
