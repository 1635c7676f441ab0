// A clear layer over the columns, which turns the pointer's gestures into pans and zooms.
import browser
import extra/gestures { Motion }
import ../state/camera
import ../state/hover

// Over the rows the wheel has to scroll them, so there it zooms only with Ctrl or Command.
pub view Surface(
  wheel_zooms: Bool = false,
  on.tap: PointerEvent,
  on.point: PointerEvent,
  children: view(),
  ...div,
) {
  var pointers = gestures.Pointers()
  var taps = gestures.Taps()

  fn move(event: PointerEvent) {
    on.point(event)
    motion = @pointers.move(event) else return
    camera.follow(motion)
    if not event.touch { document.element("div#sheet").scroll_by(0, -motion.dy) }
  }

  fn lift(event: PointerEvent) {
    if not @pointers.lift(event) { return }
    on.tap(event)
    if @taps.is_double(event) { camera.zoom_at(event.x, 4.0) }
  }

  <div
    class="surface"
    ...
    on.mount={measure(element)}
    on.pointerdown={if event.button == 0 { @pointers.press(event) }}
    on.pointermove={move(event)}
    on.pointerup={lift(event)}
    on.pointercancel={@pointers.cancel(event)}
    on.pointerleave={hover.leave()}
    on.wheel={turn_wheel(event, wheel_zooms)}
  >
    children()
  </div>
}

fn turn_wheel(event: PointerEvent, wheel_zooms: Bool) {
  if event.ctrl or event.meta {
    camera.follow(gestures.wheel(event))
  } else if event.shift or event.dx.abs() > event.dy.abs() {
    camera.follow(Motion { x: event.x, y: event.y, dx: -event.dx - event.dy })
  } else if wheel_zooms {
    camera.follow(gestures.wheel(event, always_zooms: true))
  } else {
    return
  }

  event.prevent_default()
}

fn measure(element: HTMLElement) {
  ResizeObserver(_ => camera.resize(element.get_bounding_client_rect().width)).observe(element)
}
