// The search for distinguishing windows, and the one that's been chosen.
import ../rules/spacing
import ../rules/span { Span }
import ../rules/windows
import ./camera
import ./look
import ./study

pub const length_limit = 60
pub type Length = Int where 1 <= it <= length_limit

// A primer is about 20 letters long.
pub var longest: Length = 20

pub live found = windows.find(study.alignment, study.roles, @longest)

// These get their number drawn above them, in a badge that's this wide.
pub const badge_width = 18.0
pub live numbered = spacing.pins(@found, camera.frame, badge_width)

// The choice is looked up in the results, so a window that stops distinguishing can't stay chosen.
var picked: Span? = none
pub live chosen = @found.find_where(find => find.columns == @picked)

pub fn set_longest(length: Length) { @longest = length }

pub fn choose(index: Size) {
  columns = copy @found[index].columns
  @picked = columns
  look.color_by(:species)
  camera.read(columns)

  // In a narrow window, going to the card would take the alignment off the screen.
  if Window.matches_media("(width >= 900px)") { Window.scroll_into_view("find-{index}") }
}

pub fn clear_choice() { @picked = none }

// Goes this far down the list, and round to the other end if it runs out.
pub fn step(places: Int) {
  if @found.is_empty() { return }
  from = @chosen.map(index => Int(index)) else (if places > 0 { -1 } else { 0 })
  choose((from + places).floor_mod(@found.size))
}
