// Paints one row: a bar with a tick at each difference from far away, and letters up close.
import browser
import ../rules/coloring { Expected }
import ../rules/row { Row }
import ../rules/viewport { Stripe, Viewport }
import ./inks

pub const height = 20.0

pub fn paint(
  canvas: HTMLCanvasElement,
  sequence: Row,
  expected: [Expected],
  frame: Viewport,
  is_dark: Bool,
) {
  pen = inks.fresh_pen(canvas, frame.pixels, height) else return
  paint_tiles(pen, sequence, expected, frame)
  if inks.legibility(frame.scale) > 0.0 { paint_letters(pen, sequence, expected, frame, is_dark) }
}

// A gap is drawn as a thread, and anything else fills the row.
data Tile { x: F64, width: F64, color: Literal, is_thread: Bool }

fn tile_for(stripe: Stripe, sequence: Row, expected: [Expected]) -> Tile {
  column = coloring.column_to_draw(sequence, expected, stripe.columns)
  cell = sequence.cells[column]
  is_plain = cell.is_known() and not coloring.stands_out(cell, expected[column])
  color = if is_plain { inks.plain } else { inks.of_cell(cell) }
  Tile { x: stripe.x, width: stripe.width, color, is_thread: is_plain and cell == :gap }
}

// Neighbors that look alike are joined, since most of a row is one long plain bar.
fn tiles(sequence: Row, expected: [Expected], frame: Viewport) -> List<Tile> {
  var joined = List<Tile>()
  for stripe in frame.stripes() {
    tile = tile_for(stripe, sequence, expected)
    if edit joined.last() is some(last)
        and last.color == tile.color
        and last.is_thread == tile.is_thread {
      last.width += tile.width
    } else {
      joined.push(tile)
    }
  }

  joined
}

fn paint_tiles(
  pen: CanvasRenderingContext2D,
  sequence: Row,
  expected: [Expected],
  frame: Viewport,
) {
  for tile in tiles(sequence, expected, frame) {
    thickness = if tile.is_thread { 4.0 } else { height - 2.0 }
    pen.fill_style = tile.color
    pen.fill_rect(tile.x, (height - thickness) / 2.0, tile.width, thickness)
  }
}

fn paint_letters(
  pen: CanvasRenderingContext2D,
  sequence: Row,
  expected: [Expected],
  frame: Viewport,
  is_dark: Bool,
) {
  pen.global_alpha = inks.legibility(frame.scale)
  visible = frame.visible()

  // Changing the font is slow, so the plain letters all go first.
  for is_picked_out in [false, true] {
    pen.font = inks.font(inks.letter_size(frame.scale), is_bold: is_picked_out)
    pen.fill_style = if is_picked_out { inks.on_color } else { inks.text(is_dark) }
    for column in visible.start..visible.end {
      if coloring.stands_out(sequence.cells[column], expected[column]) != is_picked_out { continue }
      pen.fill_text(
        "{Char(sequence.symbols[column])}",
        frame.x_of(column) + frame.scale / 2.0,
        14.5,
      )
    }
  }
}
