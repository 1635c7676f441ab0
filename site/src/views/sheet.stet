// The alignment itself, in a box that scrolls.
import ../paint/sequence
import ../state/camera
import ../state/cursors
import ../state/finder
import ../state/hover
import ../state/study
import ./names_column { NamesDivider }
import ./overlays { CursorFlags, CursorRings, PointedColumn, WindowBands }
import ./overview { Overview }
import ./rows { Rows }
import ./surface { Surface }
import ./tracks { Tracks }
import ./window_numbers { WindowNumbers }

pub view Sheet() {
  var dragged_width: Int? = none
  live names_width = @dragged_width else names_column.fitted_width

  <div id="sheet" class="sheet" style.--names-wanted="{@names_width}px">
    <div class="sheet-head">
      <Overview/>
      <div class="tracks">
        <Tracks/>
        <Surface
          id="over-tracks"
          aria-hidden="true"
          wheel_zooms={true}
          on.tap={tap_tracks(value)}
          on.point={hover.move_to(value.x, none)}
        >
          <WindowBands/>
          <WindowNumbers/>
          <CursorFlags/>
        </Surface>
      </div>
    </div>
    <div class="sheet-body">
      <Rows/>
      <NamesDivider width={@names_width} on.resize={@dragged_width = value}/>
      <Surface
        id="over-rows"
        role="application"
        tabindex="0"
        aria-label="The alignment. The arrow keys move a cursor."
        on.tap={place_cursor(value, row_at(value.y))}
        on.point={hover.move_to(value.x, row_at(value.y))}
        on.keydown={step_cursor(event)}
      >
        <WindowBands/>
        <PointedColumn/>
        <CursorRings/>
      </Surface>
    </div>
  </div>
}

fn row_at(y: F64) -> Size {
  (y / sequence.height).floor().to_int_clamped(0, study.alignment.rows.size - 1)
}

// The windows' numbers are along the top, where a click chooses one.
fn tap_tracks(tap: PointerEvent) {
  tapped = window_numbers.window_at(tap.x, tap.y)
  if tapped is some(index) { finder.choose(index) } else { place_cursor(tap, none) }
}

// Above the rows, a click changes only the cursor's column.
fn place_cursor(tap: PointerEvent, row: Size?) {
  column = camera.frame.column_at(tap.x) else return
  which = cursors.in_hand(tap.shift)
  cursors.place(which, row else cursors.spot(which).row, column)
}

fn step_cursor(event: KeyEvent) {
  if event.alt or event.ctrl or event.meta { return }
  which = cursors.in_hand(event.shift)
  match event.key {
    "ArrowLeft" => cursors.step(which, 0, -1)
    "ArrowRight" => cursors.step(which, 0, 1)
    "ArrowUp" => cursors.step(which, -1, 0)
    "ArrowDown" => cursors.step(which, 1, 0)
    "Home" => cursors.go_to_column(which, 0)
    "End" => cursors.go_to_column(which, study.alignment.width - 1)
    else => return
  }

  hover.follow(which)
  event.prevent_default()
}
