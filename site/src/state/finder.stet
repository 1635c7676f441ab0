// The search for distinguishing windows, and the one that's been chosen and perhaps slid.
import ../rules/search
import ../rules/sliding { Side, Step }
import ../rules/spacing { Pin }
import ../rules/span { Span }
import ../rules/viewport { Viewport }
import ../rules/windows { Find }
import ./camera
import ./look
import ./study

pub const length_limit = 60
pub type Length = Int where 1 <= it <= length_limit

// A primer is about 20 letters long.
pub var longest: Length = 20

pub live found = search.find(study.alignment, study.roles, @longest)

// `found_at` is where the search put the window, and `slid_to` is where she has moved it since.
data Choice { found_at: Span, slid_to: Find? = none }
var choice: Choice? = none

// A slide is part of its choice, so it goes when she closes the card, chooses another window or
// opens an alignment. The only other thing that ends it is a new search, even one that finds the
// same window. This runs before the page is next drawn.
task end_slide {
  restart on study.roles, @longest

  if edit @choice is some(choice) { choice.slid_to = none }
}

// `index` is the window's place in the list. `slid_from` is none while it's where it was found.
pub data Chosen { index: Size, window: Find, slid_from: Span? }

// The choice is looked up in the results, so it shows only while the search finds that window.
pub live chosen = look_up(@choice, @found)

fn look_up(choice: Choice?, found: [Find]) -> Chosen? {
  Choice { found_at, slid_to } = try choice
  index = try found.find_where(find => find.columns == found_at)
  window = slid_to else found[index]
  Chosen { index, window, slid_from: if window.columns == found_at { none } else { found_at } }
}

// The windows as she sees them, in the cards and the CSV.
pub live offered: List<Find> = if @chosen is some(chosen) {
  sliding.in_place(@found, chosen.index, chosen.window)
} else {
  @found
}

// Which windows get a pin goes by where the search put them, so a slide takes no other's away.
pub fn pins(frame: Viewport, room: F64) -> List<Pin> {
  kept = spacing.pins(@found, frame, room)
  if @chosen is some(chosen) and chosen.slid_from is not none {
    spacing.moving(kept, chosen.index, chosen.window.columns, frame, room)
  } else {
    kept
  }
}

pub fn set_longest(length: Length) { @longest = length }

pub fn choose(index: Size) {
  if index != @chosen?.index { @choice = Choice { found_at: @found[index].columns } }
  look.color_by(:species)
  camera.read(copy @offered[index].columns)

  // In a narrow window, going to the card would take the alignment off the screen.
  if Window.matches_media("(width >= 900px)") { Window.scroll_into_view("find-{index}") }
}

// Goes this far down the list, and round to the other end if it runs out.
pub fn choose_along_list(places: Int) {
  if @found.is_empty() { return }
  from = @chosen.map(chosen => Int(chosen.index)) else (if places > 0 { -1 } else { 0 })
  choose((from + places).floor_mod(@found.size))
}

pub fn clear_choice() { @choice = none }

// What sliding the chosen window would do. This is none if no window is chosen.
pub fn preview_slide(side: Side) -> Step? {
  from = try @chosen?.window.columns
  sliding.step(study.alignment, study.roles, study.stances, from, side)
}

pub fn slide(side: Side) {
  if preview_slide(side) is some(:moves(window)) and edit @choice is some(choice) {
    choice.slid_to = window
  }
}
