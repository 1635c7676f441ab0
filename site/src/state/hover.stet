// What the mouse is over.
import ./camera

// The pixel is kept, and not the column, since a zoom can bring another column under it.
var x: F64? = none
pub var row: Size? = none

pub live column = if @x is some(pixel) { camera.frame.column_at(pixel) } else { none }

pub fn move_to(pixel: F64, over_row: Size?) { (@x, @row) = (pixel, over_row) }

pub fn leave() { (@x, @row) = (none, none) }
