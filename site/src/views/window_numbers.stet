// The windows' numbers, in badges along the top of the alignment.
import ../rules/spacing { Pin }
import ../state/camera
import ../state/finder

// A badge is this many pixels wide and tall, as `.rank` is in the style sheet.
const badge_size = 18.0

live numbered = finder.pins(camera.frame, badge_size)

pub view WindowNumbers() {
  for pin in @numbered {
    <span class="rank" style.left="{pin.x}px" style.top="{top_of(pin)}px">{pin.index + 1}</span>
  }
}

// A slid window's number goes below any that it would cover.
fn top_of(pin: Pin) -> F64 {
  if pin.is_crowded { badge_size } else { 0.0 }
}

// The place in the list of the window whose badge is at this point.
pub fn window_at(x: F64, y: F64) -> Size? {
  pin = try @numbered.first_where(pin => {
    (pin.x - x).abs() <= badge_size / 2.0 and 0.0 <= y - top_of(pin) <= badge_size
  })

  pin.index
}
