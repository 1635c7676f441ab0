// Paints how well the rows agree. From far away that's a strip, and up close each column becomes a
// stack of letters, each as tall as its share of the rows.
import browser
import ../rules/cell { Cell }
import ../rules/tally { Tally }
import ../rules/viewport { Viewport }
import ./inks

const height = 60.0

pub fn paint(canvas: HTMLCanvasElement, tallies: [Tally], row_count: Size, frame: Viewport) {
  pen = inks.fresh_pen(canvas, frame.pixels, height) else return
  legibility = inks.legibility(frame.scale)
  pen.global_alpha = 1.0 - legibility
  paint_strip(pen, tallies, row_count, frame)
  pen.global_alpha = legibility
  if legibility > 0.0 { paint_stacks(pen, tallies, row_count, frame) }
}

fn paint_strip(pen: CanvasRenderingContext2D, tallies: [Tally], row_count: Size, frame: Viewport) {
  for stripe in frame.stripes() {
    shares = tally.shares(tallies[stripe.columns.start..stripe.columns.end], row_count)
    (agreeing, differing) = (shares.agreeing * height, shares.differing * height)
    pen.fill_style = inks.agreeing
    pen.fill_rect(stripe.x, height - agreeing, stripe.width, agreeing)
    pen.fill_style = inks.differing
    pen.fill_rect(stripe.x, height - agreeing - differing, stripe.width, differing)
  }
}

fn paint_stacks(pen: CanvasRenderingContext2D, tallies: [Tally], row_count: Size, frame: Viewport) {
  pen.font = inks.font(40.0, is_bold: true)
  glyph = pen.measure_text("G")
  (glyph_width, glyph_height) = (glyph.width, glyph.actual_bounding_box_ascent)
  visible = frame.visible()
  for column in visible.start..visible.end {
    var baseline = height
    for base in commonest_first(tallies[column]) {
      tallness = height * F64(tallies[column].votes(base)) / F64(row_count)
      pen.save()
      pen.translate(frame.x_of(column) + frame.scale / 2.0, baseline)
      pen.scale(frame.scale / glyph_width, tallness / glyph_height)
      pen.fill_style = inks.of_cell(base)
      pen.fill_text("{Char(base.symbol())}", 0, 0)
      pen.restore()
      baseline -= tallness
    }
  }
}

fn commonest_first(votes: Tally) -> List<Cell> {
  tally.bases.filter(base => votes.votes(base) > 0).sorted_by(base => -votes.votes(base))
}
