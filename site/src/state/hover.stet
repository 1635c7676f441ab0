// What's being pointed at, with the mouse or the arrow keys.
import ./camera
import ./cursors { Which }

// The mouse's pixel is kept, and not its column, since a zoom can bring another column under it.
type Target = nothing | mouse(x: F64) | cursor(Which)

var target = Target.nothing
pub var row: Size? = none

pub live column = match @target {
  :nothing => none
  :mouse(x) => camera.frame.column_at(x)
  :cursor(which) => some(cursors.spot(which).column)
}

pub fn move_to(pixel: F64, over_row: Size?) { (@target, @row) = (:mouse(pixel), over_row) }

pub fn follow(which: Which) { (@target, @row) = (:cursor(which), none) }

pub fn leave() { (@target, @row) = (:nothing, none) }
