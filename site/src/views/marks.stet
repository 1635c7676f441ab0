// What's drawn over the columns.
import ../state/camera
import ../state/finder

pub view WindowBands(is_numbered: Bool = false) {
  visible = camera.frame.visible()

  for index, find in finder.found if find.columns.overlaps(visible) key find.columns.start {
    <div
      class="band"
      class.chosen={finder.chosen == index}
      style.left="{camera.frame.x_of(find.columns.start)}px"
      style.width="{F64(find.columns.size()) * camera.frame.scale}px"
    >
      if is_numbered { <span class="rank">{index + 1}</span> }
    </div>
  }
}
