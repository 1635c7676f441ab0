import test_tabs { BrowserTab, css, open_blank_tab, wait }
import ../helpers { click_card, csv_lines, oak_tab, tab_with }

with test_tabs

const titles = css(".find-title strong")
const heading = css(".chosen .find-title > *")
const notes = css(".slide-notes > *")
const positions = css(".own-positions li")
const warnings = css(".evidence .warning")

const three_trees = ">Oak\nGA-TCCATGGCTAAGC\n>Elm\nGACTCCGTAGCTAAGC\n>Ash\nGACTCCGTGACTAAGC"
const two_oaks = ">Oak1\nG-ATCAGTCCTA\n>Oak2\nGCATCAGTCCTA\n>Elm\nGCATCGATCCTA"
const near_the_start = ">Oak\nCATGACTTGC\n>Elm\nCACGACTTGC"
const side_by_side = ">Oak\nACGTCAGGATCC\n>Elm\nACGTTAGGCTCC"

fn slide(tab: BrowserTab, side: Str, times: Int = 1) {
  for _ in 0..times { tab.click("Slide {side}") }
}

fn copied_letters(tab: BrowserTab) -> Text {
  tab.click("Copy the letters")
  tab.copied() else panic("something was copied")
}

test "the whole card and the CSV follow a slide, and it keeps its place whatever its count" {
  tab = oak_tab(three_trees, longest: 6)
  expect tab.texts(css(".find-title > *"))
    == ["1", "Columns 6–11", "2+ differences", "2", "Columns 1–5", "1+ differences"]
  click_card(tab, 1)
  slide(tab, "left", times: 2)
  expect tab.texts(css(".find-title > *"))
    == ["1", "Columns 4–9", "1+ differences", "2", "Columns 1–5", "1+ differences"]
  expect tab.texts(notes) == ["Slid from 6–11"]
  expect tab.texts(css(".chosen .dna span")).join("") == "TCCATG"
  expect tab.texts(css(".nearest")) == ["Nearest, with 1 difference: Ash."]
  expect copied_letters(tab) == "TCCATG"
  expect csv_lines(tab) == ["1,4,9,1,TCCATG,Oak,3,8,", "2,1,5,1,GATC,Oak,1,4,"]
}

test "sliding back by the keyboard gives just the window that she had" {
  tab = oak_tab(three_trees, longest: 6)
  click_card(tab, 1)
  (cards, lines) = (tab.texts(css(".find")), csv_lines(tab))
  slide(tab, "left", times: 3)
  expect tab.texts(heading) == ["1", "Columns 3–8", "2+ differences"]
  expect copied_letters(tab) == "TCCAT" and tab.texts(positions) == ["Position 3–7 of Oak"]
  tab.focus("Slide right")
  for key in ["enter", "space", "enter"] { tab.press(key) }
  expect tab.is_focused("Slide right") and tab.texts(notes) == []
  expect tab.texts(css(".find")) == cards and csv_lines(tab) == lines
}

fn with_both_oaks_slid() -> BrowserTab {
  tab = tab_with(two_oaks)
  tab.click("Oak1")
  tab.click("Oak2")
  tab.type("Longest window", "5")
  click_card(tab, 1)
  expect tab.texts(css(".find-title > *")) == ["1", "Columns 4–8", "2+ differences"]
  slide(tab, "left")
  tab
}

test "each marked row's own positions follow a slide" {
  tab = with_both_oaks_slid()
  expect tab.texts(heading) == ["1", "Columns 3–7", "2+ differences"]
  expect copied_letters(tab) == "ATCAG"
  expect tab.texts(positions) == ["Position 2–6 of Oak1", "Position 3–7 of Oak2"]
}

test "a slide stops at the alignment's start, outlasts a visit to Distances, and ends with its card" {
  tab = oak_tab(near_the_start, longest: 5)
  click_card(tab, 1)
  expect tab.texts(titles) == ["Columns 2–6"] and tab.is_enabled("Slide left")
  slide(tab, "left")
  expect tab.texts(titles) == ["Columns 1–5"] and tab.texts(notes) == ["Slid from 2–6"]
  expect tab.is_disabled("Slide left") and tab.is_focused("Slide left")
  tab.press("enter")
  expect copied_letters(tab) == "CATGA"
  tab.click("Distances")
  tab.click("Distinguishing windows")
  expect tab.texts(titles) == ["Columns 1–5"]
  click_card(tab, 1)
  expect tab.texts(titles) == ["Columns 2–6"]
  click_card(tab, 1)
  expect tab.texts(titles) == ["Columns 2–6"]
}

test "a window may overlap its neighbor, and goes back when that's chosen" {
  tab = oak_tab(side_by_side)
  click_card(tab, 2)
  expect tab.texts(titles) == ["Columns 5–8", "Columns 9–12"] and tab.is_disabled("Slide right")
  slide(tab, "left", times: 2)
  expect tab.texts(heading) == ["2", "Columns 7–10", "1+ differences"]
  expect tab.texts(titles) == ["Columns 5–8", "Columns 7–10"]
  click_card(tab, 1)
  expect tab.texts(titles) == ["Columns 5–8", "Columns 9–12"]
}

test "the warnings follow a slide" {
  tab = oak_tab(">Oak\nTGACCTAGGGGGGGG\n>Elm\nTGACTTAGGACCTAG", longest: 5)
  click_card(tab, 2)
  expect tab.texts(heading)[1] == "Columns 5–9"
  expect tab.texts(warnings) == ["On the other strand, these letters also occur in Elm."]
  slide(tab, "left")
  expect copied_letters(tab) == "CCTAG"
  expect tab.texts(warnings) == ["Dashes and unknowns aside, these letters also occur in Elm."]
  slide(tab, "right", times: 2)
  expect tab.texts(heading)[1] == "Columns 6–10"
  expect copied_letters(tab) == "TAGGG" and tab.texts(warnings) == []
}

fn with_fir_aside_and_slid() -> BrowserTab {
  tab = oak_tab(">Oak\nTTGCAGGATCCGTA\n>Elm\nTTGCAAGATCCGTA\n>Fir\nTTGCGGG-------", longest: 5)
  tab.click("Set Fir aside")
  click_card(tab, 1)
  expect tab.texts(titles) == ["Columns 4–8"] and tab.texts(css(".row-verdict")) == ["1 difference"]
  slide(tab, "right", times: 2)
  expect tab.texts(titles) == ["Columns 6–10"]
  tab
}

test "the verdicts follow a slide, and changing the length ends it" {
  tab = with_fir_aside_and_slid()
  expect tab.texts(css(".row-verdict")) == ["partly read here"]
  expect csv_lines(tab) == ["1,6,10,1,GGATC,Oak,6,10,Fir"]
  tab.type("Longest window", "6")
  tab.type("Longest window", "5")
  expect tab.texts(titles) == ["Columns 4–8"]
}

test "a window won't slide to where it no longer distinguishes, and says why" {
  tab = with_both_oaks_slid()
  tab.press("enter")
  expect tab.is_disabled("Slide left") and tab.texts(titles) == ["Columns 3–7"]
  expect tab.texts(notes)
    == ["Slid from 4–8", "One column further left, your rows would differ from each other."]
  slide(tab, "right", times: 4)
  tab.press("enter")
  expect tab.is_disabled("Slide right") and tab.is_enabled("Slide left")
  expect tab.texts(notes)
    == ["Slid from 4–8", "One column further right, nothing would set Elm apart."]
  expect csv_lines(tab) == ["1,7,11,1,GTCCT,Oak1,6,10,", "1,7,11,1,GTCCT,Oak2,7,11,"]
}

fn with_three_alike_and_slid() -> BrowserTab {
  tab = oak_tab("{near_the_start}\n>Ash\nCACGACTTGC\n>Fir\nCACGACTTGC", longest: 5)
  expect tab.texts(titles) == ["Columns 2–6"]
  click_card(tab, 1)
  slide(tab, "right")
  tab
}

test "the reason that a slide stops shortens a long list of names" {
  tab = with_three_alike_and_slid()
  expect tab.texts(titles) == ["Columns 3–7"] and tab.is_disabled("Slide right")
  expect tab.texts(notes)
    == ["Slid from 2–6", "One column further right, nothing would set Elm and 2 others apart."]
}

test "a card stays open when its slide ends, and opens again if its window comes back" {
  tab = with_three_alike_and_slid()
  tab.click("Set Fir aside")
  expect tab.texts(heading)[1] == "Columns 2–6" and tab.texts(notes) == []
  expect tab.texts(css(".nearest")) == ["Nearest, with 1 difference: Elm and Ash."]
  expect tab.texts(css(".verdicts li > *")) == ["Fir", "1 difference"]
  tab.click("Oak")
  expect tab.texts(titles) == []
  tab.click("Oak")
  expect tab.texts(heading)[1] == "Columns 2–6" and tab.count(css(".evidence")) == 1
}

test "changing a row's role ends a slide for good, even if the search finds the same window" {
  (change, undo) = each(
    ("Ash", "Ash"),
    ("Set Ash aside", "Bring Ash back"),
    ("Bring Yew back", "Set Yew aside"),
    ("Bring all back", "Set Yew aside"),
    ("Clear", "Oak"),
  )
  tab = oak_tab("{near_the_start}\n>Ash\nCACGACTTGC\n>Yew\nCACGACTTGC", longest: 5)
  tab.click("Set Yew aside")
  click_card(tab, 1)
  slide(tab, "left")
  expect tab.texts(titles) == ["Columns 1–5"]
  tab.click(change)
  expect not tab.texts(titles).has("Columns 1–5")
  tab.click(undo)
  expect tab.texts(titles) == ["Columns 2–6"] and tab.texts(notes) == []
}

test "opening an alignment ends a slide, and none is saved" {
  tab = with_fir_aside_and_slid()
  if each(true, false) {
    tab.reload()
  } else {
    helpers.paste_alignment(tab, ">Oak\nAA\n>Elm\nCC\n>Fir\nGG")
    tab.click("Undo")
  }

  click_card(tab, 1)
  expect tab.texts(titles) == ["Columns 4–8"]
}

test "looking about, or choosing the same window or the same rows again, leaves a slide alone" {
  tab = with_fir_aside_and_slid()
  helpers.click_cell(tab, 2, 3)
  for key in ["right", "+", "0", "n", "p"] { tab.press_in(css("#over-rows"), key) }
  tab.scroll_by(css("#over-rows"), 40.0, 0.0)
  tab.type("Mark by name", "Oak")
  tab.press("enter")
  expect tab.value("Mark by name") == "" and tab.texts(heading)[1] == "Columns 6–10"
}

// Each match's left edge and width, in pixels from the first column.
fn extents(tab: BrowserTab, selector: Str) -> List<(F64, F64)> {
  left = tab.bounding_box(css("#over-rows")).x
  tab.bounding_boxes(css(selector)).map(box => (box.x - left, box.width))
}

fn click_tracks(tab: BrowserTab, x: F64, y: F64) {
  tab.point_at(css("#over-tracks"), x, y)
  tab.pointer_down()
  tab.pointer_up()
  wait(1s)
}

test "the outline, the number and the map's mark follow a slide, and the neighbor's stay" {
  tab = oak_tab(side_by_side)
  click_card(tab, 2)
  wait(1s)
  slide(tab, "left", times: 2)
  expect extents(tab, ".band.chosen") == [(192.0, 128.0), (192.0, 128.0)]
  expect extents(tab, ".band:not(.chosen)") == [(128.0, 128.0), (128.0, 128.0)]
  expect extents(tab, ".surface .rank") == [(183.0, 18.0), (247.0, 18.0)]
  column = tab.bounding_box(css("#overview")).width / 12.0
  expect extents(tab, ".pip").map(pip => (pip.0 / column).round()) == [4.0, 6.0]
  click_tracks(tab, 256.0, 9.0)
  expect tab.texts(heading) == ["2", "Columns 7–10", "1+ differences"]
}

test "a window that slides right over another hides neither its band nor its number" {
  (number, side, x) = each((1, "right", 320.0), (2, "left", 192.0))
  tab = oak_tab(side_by_side)
  click_card(tab, number)
  wait(1s)
  slide(tab, side, times: 4)
  expect extents(tab, "#over-rows .band") == [(x - 64.0, 128.0), (x - 64.0, 128.0)]
  badges = tab.bounding_boxes(css(".surface .rank"))
  expect badges[number - 1].y == badges[2 - number].y + 18.0
  click_tracks(tab, x, 27.0)
  expect tab.texts(heading)[0] == "{number}" and tab.count(css(".slid-from")) == 1
  click_tracks(tab, x, 9.0)
  expect tab.texts(heading)[0] == "{3 - number}"
  expect tab.texts(titles) == ["Columns 5–8", "Columns 9–12"]
}

// The last of many windows is chosen, so the list is scrolled to its end. One column to the left,
// that card gains a note.
fn with_last_card_open(width: Int) -> BrowserTab {
  tab = open_blank_tab()
  tab.add_touch_screen()
  tab.visit("/")
  tab.set_frame_rate(10)
  tab.resize(width, 700)
  helpers.paste_alignment(
    tab,
    ">Oak\n{"G".repeat(40)}TGACCTAGGGGGGGG\n>Elm\n{"A".repeat(40)}TGACTTAGGACCTAG",
  )
  tab.click("Oak")
  tab.type("Longest window", "5")
  click_card(tab, tab.count(css(".find")))
  wait(1s)
  tab
}

test "a button stays under the pointer as the card shrinks, even at the very end of the list" {
  width = each(1280, 390)
  tab = with_last_card_open(width)
  tab.tap("Slide left")
  expect tab.texts(notes) == ["Slid from 41–45"]
  tab.scroll_by("Slide right", 0.0, 5000.0)
  wait(1s)
  before = tab.bounding_box("Slide right")
  if width < 900 { tab.tap("Slide right") } else { tab.click("Slide right") }
  wait(1s)
  expect tab.texts(notes) == []
  expect tab.bounding_box("Slide right") == before and tab.is_focused("Slide right")
}

test "a button stays under the pointer as the heading above it gets longer" {
  tab = oak_tab(
    ">Oak\n{"A".repeat(10_030)}\n>Elm\n{"A".repeat(9_993)}{"C".repeat(10)}{"A".repeat(27)}",
    longest: 10,
  )
  tab.resize(320, 800)
  click_card(tab, 1)
  slide(tab, "left", times: 4)
  expect tab.texts(heading) == ["1", "Columns 9,990–9,999", "6+ differences"]
  before = tab.bounding_box("Slide right")
  slide(tab, "right", times: 8)
  expect tab.texts(heading) == ["1", "Columns 9,998–10,007", "6+ differences"]
  for _ in 0..6 {
    expect tab.bounding_box("Slide right") == before
    slide(tab, "left")
  }
}
