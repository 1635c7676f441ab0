// Which columns are on the screen, and how wide each is drawn.
import ./span { Span }

// A scale is the width of one column, in pixels.
const closest_scale = 32.0
pub const reading_scale = 16.0

pub type Viewport {
  pub readonly column_count: Size,
  pub readonly pixels: F64,
  pub readonly left: F64,  // The column at the left edge, which may be partway through one.
  pub readonly scale: F64,
}

// Shows the whole alignment.
pub fn Viewport.new(column_count: Size, pixels: F64) -> Viewport {
  Viewport { column_count, pixels: max(pixels, 1.0), left: 0.0, scale: 1.0 }.whole()
}

fn Viewport.farthest_scale(self) -> F64 { min(@pixels / F64(@column_count), closest_scale) }

// Every move ends here. It draws `column` at `x`, as nearly as the limits allow.
fn Viewport.placing(self, column: F64, x: F64, wanted_scale: F64) -> Viewport {
  scale = wanted_scale.clamp(@farthest_scale(), closest_scale)
  last_left = max(F64(@column_count) - @pixels / scale, 0.0)
  Viewport { ..self, scale, left: (column - x / scale).clamp(0.0, last_left) }
}

fn Viewport.under(self, x: F64) -> F64 { @left + x / @scale }

pub fn Viewport.middle(self) -> F64 { @under(@pixels / 2.0) }

pub fn Viewport.x_of(self, column: Int) -> F64 { (F64(column) - @left) * @scale }

pub fn Viewport.column_at(self, x: F64) -> Size? {
  column = try Size.of(try @under(x).floor().to_int())
  if column < @column_count { column } else { none }
}

// This includes the columns that are partly cut off.
pub fn Viewport.visible(self) -> Span {
  start = @left.floor().to_int_clamped(0, @column_count)
  Span { start, end: @under(@pixels).ceil().to_int_clamped(start, @column_count) }
}

pub fn Viewport.whole(self) -> Viewport { @placing(0.0, 0.0, 0.0) }

// What was `dx` to the left of `x` moves there, and grows by `factor`.
pub fn Viewport.moved(self, x: F64, dx: F64, factor: F64) -> Viewport {
  @placing(@under(x - dx), x, @scale * factor)
}

pub fn Viewport.centered_on(self, column: F64, scale: F64) -> Viewport {
  @placing(column, @pixels / 2.0, scale)
}

// Close enough to read these columns, if they then fit.
pub fn Viewport.reading(self, columns: Span) -> Viewport {
  scale = min(max(@scale, reading_scale), @pixels / F64(columns.size() + 2))
  @centered_on(F64(columns.start + columns.end) / 2.0, scale)
}

// Stays where it is if the column is in full view.
pub fn Viewport.revealing(self, column: Size) -> Viewport {
  if 0.0 <= @x_of(column) <= @pixels - @scale { return self }
  @centered_on(F64(column) + 0.5, @scale)
}

pub fn Viewport.resized(self, pixels: F64) -> Viewport {
  fresh = Viewport(@column_count, pixels)
  if @can_zoom_out() { fresh.placing(@left, 0.0, @scale) } else { fresh }
}

pub fn Viewport.can_zoom_out(self) -> Bool { @scale > @farthest_scale() }

pub fn Viewport.can_zoom_in(self) -> Bool { @scale < closest_scale }

// How far in it's zoomed, from 0 to 1. Equal steps of this look like equal zooms.
pub fn Viewport.depth(self) -> F64 {
  if not @can_zoom_in() { return 1.0 }
  (@scale / @farthest_scale()).ln() / (closest_scale / @farthest_scale()).ln()
}

pub fn Viewport.scale_at_depth(self, depth: F64) -> F64 {
  if depth >= 1.0 { return closest_scale }
  @farthest_scale() * ((closest_scale / @farthest_scale()).ln() * depth).exp()
}

// A frame of the glide to `target`. Both edges move steadily, so the target never swings away.
pub fn Viewport.toward(self, target: Viewport, progress: F64) -> Viewport {
  columns_a_pixel = (1.0 - progress) / @scale + progress / target.scale
  @placing(@left + (target.left - @left) * progress, 0.0, 1.0 / columns_a_pixel)
}

// The column numbers to label, counted from 1. They're round, and have room between them.
pub fn Viewport.ticks(self) -> List<Int> {
  step = round_step(64.0 / @scale)
  Span { start, end } = @visible()
  numbers = List.filled_by(end / step - start / step, index => (start / step + index + 1) * step)
  if start == 0 and step > 2 { [1] + numbers } else { numbers }
}

fn round_step(least: F64) -> Int {
  var power = 1
  loop {
    for digit in [1, 2, 5] {
      if F64(digit * power) >= least { return digit * power }
    }

    power *= 10
  }
}

// A stripe of whole pixels, and the columns that are drawn in it.
pub data Stripe { columns: Span, x: F64, width: F64 }

// Each visible column is in just one stripe. From far away, several share a pixel.
pub fn Viewport.stripes(self) -> List<Stripe> {
  Span { start, end } = @visible()
  var stripes = List<Stripe>(), first = start
  for next in start + 1..=end {
    (x, next_x) = (@x_of(first).floor(), @x_of(next).floor())
    if next_x > x or next == end {
      stripes.push(Stripe {
        columns: Span { start: first, end: next },
        x,
        width: max(next_x - x, 1.0),
      })

      first = next
    }
  }

  stripes
}
