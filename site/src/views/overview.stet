// A map of the whole alignment, with a lens round the part that's in view.
import ../rules/span { Span }
import ../rules/tally
import ../state/camera
import ../state/finder
import ../state/study

live peaks = tally.variation(study.tallies, 120)
live whole = camera.frame.whole()
live pips = finder.pins(@whole, 3.0)

fn percent(columns: Int) -> F64 { F64(columns) * 100.0 / F64(study.alignment.width) }

pub view Overview() {
  var is_dragging = false

  fn drag(event: PointerEvent) {
    if @is_dragging {
      camera.center_on(event.x / event.width * F64(study.alignment.width))
    }
  }

  <div class="lane">
    <span class="track-name">"Map of variation"</span>
    <div
      id="overview"
      on.pointerdown={
        @is_dragging = event.button == 0
        drag(event)
      }
      on.pointermove={drag(event)}
      on.pointerup={@is_dragging = false}
      on.pointercancel={@is_dragging = false}
    >
      <Peaks/>
      for pin in @pips {
        <Stretch class="pip" columns={pin.columns}/>
      }
      <Stretch class="lens" columns={camera.frame.visible()}/>
    </div>
  </div>
}

view Peaks() {
  <svg viewBox="0 0 {@peaks.size} 1" preserveAspectRatio="none" aria-hidden="true">
    for index, height in @peaks key index {
      <rect x={index} y={1.0 - height} width="0.8" height={height}/>
    }
  </svg>
}

view Stretch(columns: Span, ...div) {
  <div ... style.left="{percent(columns.start)}%" style.width="{percent(columns.size())}%"></div>
}
