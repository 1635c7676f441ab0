// The bands and cursors that are drawn over the columns.
import browser
import ../paint/sequence
import ../rules/span { Span }
import ../state/camera
import ../state/cursors { Which }
import ../state/finder
import ../state/hover

pub view WindowBands() {
  for pin in finder.pins(camera.frame, 4.0) if pin.index != finder.chosen?.index {
    <Over class="band" columns={pin.columns}/>
  }
  if finder.chosen is some(chosen) {
    <Over class="band chosen" columns={chosen.window.columns}/>
  }
}

pub view PointedColumn() {
  if hover.column is some(column) {
    <Over class="pointed-column" columns={span.of_one(column)}/>
  }
}

view Over(columns: Span, children: view(), ...div) {
  <div
    ...
    style.left="{camera.frame.x_of(columns.start)}px"
    style.width="{F64(columns.size()) * camera.frame.scale}px"
  >
    children()
  </div>
}

pub view CursorFlags() {
  for which in Which.all {
    <CursorColumn which={which}><span class="flag">{which.label}</span></CursorColumn>
  }
}

pub view CursorRings() {
  for which in Which.all {
    <CursorColumn which={which}><Ring which={which}/></CursorColumn>
  }
}

view CursorColumn(which: Which, children: view()) {
  <Over class="cursor cursor-{which.name}" columns={span.of_one(cursors.spot(which).column)}>
    children()
  </Over>
}

view Ring(which: Which) {
  live spot = cursors.spot(which)
  var has_appeared = false

  task follow {
    restart on @spot

    if not replace(edit @has_appeared, true) { return }
    await next_draw()
    document.element("div#ring-{which.name}").scroll_into_view(block: :nearest, inline: :nearest)
  }

  <div
    id="ring-{which.name}"
    class="ring"
    class.active={cursors.active == which}
    style.top="{F64(@spot.row) * sequence.height}px"
  ></div>
}
