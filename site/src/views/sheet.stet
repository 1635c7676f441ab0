// The alignment itself, in a box that scrolls.
import browser
import ../state/camera
import ./rows { Rows }
import ./tracks { Tracks }

pub view Sheet() {
  <div id="sheet" class="sheet">
    <div class="tracks"><Tracks/></div>
    <div class="sheet-body">
      <Rows/>
      <div class="surface" on.mount={measure(element)}></div>
    </div>
  </div>
}

fn measure(element: HTMLElement) {
  ResizeObserver(_ => camera.resize(element.get_bounding_client_rect().width)).observe(element)
}
