// The search for distinguishing windows, and the one that's been chosen and perhaps slid.
import ../rules/sliding { Side, Step }
import ../rules/spacing { Pin }
import ../rules/span { Span }
import ../rules/viewport { Viewport }
import ../rules/windows { Find }
import ./camera
import ./look
import ./study

pub const length_limit = 60
pub type Length = Int where 1 <= it <= length_limit

// A primer is about 20 letters long.
pub var longest: Length = 20

pub live found = windows.find(study.alignment, study.roles, @longest)

// The choice is looked up in the results, so a window that stops distinguishing can't stay chosen.
var picked: Span? = none
pub live chosen = @found.find_where(find => find.columns == @picked)

// Where the chosen window has got to. That lapses as soon as any row's role changes.
data Slide { window: Find, roles_edition: Int }
var last_slide: Slide? = none

// This is none while the chosen window is where the search put it.
pub live slid: Find? = if @last_slide is some(slide)
    and @chosen is some(index)
    and slide.roles_edition == study.roles_edition
    and slide.window != @found[index] {
  slide.window
} else {
  none
}

// The windows as she sees them, in the cards, the alignment and the CSV.
pub live offered: List<Find> = if @slid is some(window) and @chosen is some(index) {
  sliding.in_place(@found, index, window)
} else {
  @found
}

// Which windows get a pin goes by where the search put them, so a slide takes no other's away.
pub fn pins(frame: Viewport, room: F64) -> List<Pin> {
  kept = spacing.pins(@found, frame, room)
  (some(window), some(index)) = (@slid, @chosen) else return kept
  spacing.moving(kept, index, window.columns, frame, room)
}

pub fn set_longest(length: Length) {
  if length != @longest { (@longest, @last_slide) = (length, none) }
}

pub fn choose(index: Size) {
  if index != @chosen { (@picked, @last_slide) = (@found[index].columns, none) }
  look.color_by(:species)
  camera.read(copy @offered[index].columns)

  // In a narrow window, going to the card would take the alignment off the screen.
  if Window.matches_media("(width >= 900px)") { Window.scroll_into_view("find-{index}") }
}

pub fn clear_choice() { (@picked, @last_slide) = (none, none) }

// What sliding the chosen window would do. This is none if no window is chosen.
pub fn step_to(side: Side) -> Step? {
  from = @offered[try @chosen].columns
  sliding.step(study.alignment, study.roles, study.stances, from, side)
}

pub fn slide(side: Side) {
  if step_to(side) is some(:moves(window)) {
    @last_slide = Slide { window, roles_edition: study.roles_edition }
  }
}

// Goes this far down the list, and round to the other end if it runs out.
pub fn step(places: Int) {
  if @found.is_empty() { return }
  from = @chosen.map(index => Int(index)) else (if places > 0 { -1 } else { 0 })
  choose((from + places).floor_mod(@found.size))
}
