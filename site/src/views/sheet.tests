// These read the canvases back, a pixel at a time.
import test_tabs { BrowserTab, TestColor, css }
import ../helpers { click_card, tab_with, trees }

with test_tabs

// A solid pixel is named by the symbol that has its color, and a faint one is a dot.
fn name_of(color: TestColor) -> Text {
  if color.a == 0 { return " " }
  if color.a < 255 { return "." }
  match (color.r, color.g, color.b) {
    (0x2f, 0xb5, 0x8a) => "A"
    (0x4f, 0x9d, 0xf0) => "C"
    (0xf0, 0xbd, 0x2e) => "G"
    (0xf0, 0x6f, 0x52) => "T"
    (0xb4, 0x8a, 0xe6) => "-"
    (0x5c, 0x94, 0x85) => "="
    (0xe8, 0xa2, 0xc0) => "≠"
    else => "?"
  }
}

fn tiles(tab: BrowserTab, canvas: Str) -> Text {
  List
    .filled_by(12, column => name_of(tab.color_at(css(canvas), F64(column * 32 + 2), 3.0)))
    .join("")
}

test "the rows pick out what differs from the consensus" {
  tab = tab_with(trees)
  expect tiles(tab, "#consensus") == "ACGTACGTACGT"
  expect tiles(tab, "#row-1") == "...........A"
  expect tiles(tab, "#row-2") == "..T..--....."
  expect tiles(tab, "#row-3") == "  ..C....T.."
}

test "they can pick out what differs from the marked rows, or every letter" {
  tab = tab_with(trees)
  tab.click("Yew")
  tab.type("Color", "Unlike your species")
  expect tiles(tab, "#row-1") == "..G.A......A"
  tab.click("Yew")
  expect tiles(tab, "#row-1") == "...........A"
  tab.type("Color", "Every letter")
  expect tiles(tab, "#row-1") == "ACG.ACGTACGA"
}

test "choosing a window colors the differences that it rests on" {
  tab = tab_with(trees)
  tab.click("Yew")
  click_card(tab, 1)
  expect tiles(tab, "#row-0") == "..G.A......."
}

test "from far away, the strip shows the share of rows that agree, differ or are unknown" {
  thirds = ["AAA", "AAA", "ACA", "AGN"]
  tab = tab_with(
    thirds.map(row => row.chars.map(letter => "{letter}".repeat(400)).join("")).join("\n")
  )
  strip = [100.0, 360.0, 620.0].map(x => {
    [7.0, 22.0, 37.0, 52.0].map(y => name_of(tab.color_at(css("#conservation"), x, y))).join("")
  })

  expect strip == ["====", "≠≠==", " ==="]
}

test "up close, the letters are drawn, and stacked by their shares" {
  tab = tab_with("TT\nTN")

  // The stem of a T is in the middle of its column.
  expect tab.color_at(css("#row-0"), 16.0, 11.0).a > tab.color_at(css("#row-0"), 2.0, 11.0).a
  stems = [(16.0, 20.0), (48.0, 20.0), (48.0, 50.0)]
  expect stems.map(((x, y)) => name_of(tab.color_at(css("#conservation"), x, y))) == ["T", " ", "T"]
}

// This samples a line across the middle of the letter in a column of the first row. It aims at
// the pixels' centers, since a point on an edge may be rounded to either side.
fn shape_at(tab: BrowserTab, column: Int) -> List<Int> {
  List.filled_by(6, x => tab.color_at(css("#row-0"), F64(column * 32 + x) + 13.5, 11.5).a)
}

test "each column has its own letter" {
  tab = tab_with("TCCT\nTCCT")
  shapes = List.filled_by(4, column => shape_at(tab, column))
  expect shapes[0] == shapes[3] and shapes[1] == shapes[2] and shapes[0] != shapes[1]
}

test "the ruler's numbers are over their columns, and the map's peaks over the varied ones" {
  tab = tab_with(trees)
  number = tab.bounding_box(css(".ruler span", text: "10"))
  expect (number.x + number.width / 2.0 - tab.bounding_box(css("#over-rows")).x).round() == 304.0
  peaks = [1, 3, 10].map(
    column => tab.attribute(css("#overview rect:nth-child({column})"), "height") else ""
  )
  expect peaks == ["0", "1", "0.5"]
}
