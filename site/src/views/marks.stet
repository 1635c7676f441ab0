// What's drawn over the columns.
import browser
import ../paint/sequence
import ../state/camera
import ../state/cursors { Which }
import ../state/finder
import ../state/hover

pub view WindowBands(is_numbered: Bool = false) {
  visible = camera.frame.visible()

  for index, find in finder.found if find.columns.overlaps(visible) key find.columns.start {
    <div
      class="band"
      class.chosen={finder.chosen == index}
      style.left="{camera.frame.x_of(find.columns.start)}px"
      style.width="{F64(find.columns.size()) * camera.frame.scale}px"
    >
      if is_numbered { <span class="rank">{index + 1}</span> }
    </div>
  }
}

pub view PointedColumn() {
  if hover.column is some(column) {
    <div
      class="pointed-column"
      style.left="{camera.frame.x_of(column)}px"
      style.width="{camera.frame.scale}px"
    ></div>
  }
}

pub view CursorFlags() {
  for which in Which.all {
    <CursorColumn which={which}><span class="flag">{which.label}</span></CursorColumn>
  }
}

pub view CursorRings() {
  for which in Which.all {
    <CursorColumn which={which}><Ring which={which}/></CursorColumn>
  }
}

view CursorColumn(which: Which, children: view()) {
  <div
    class="cursor cursor-{which.name}"
    class.active={cursors.active == which}
    style.left="{camera.frame.x_of(cursors.spot(which).column)}px"
    style.width="{camera.frame.scale}px"
  >
    children()
  </div>
}

view Ring(which: Which) {
  live spot = cursors.spot(which)
  var has_appeared = false

  task follow {
    restart on @spot

    if not replace(edit @has_appeared, true) { return }
    await next_draw()
    document.element("div#ring-{which.name}").scroll_into_view(block: :nearest, inline: :nearest)
  }

  <div id="ring-{which.name}" class="ring" style.top="{F64(@spot.row) * sequence.height}px"></div>
}
