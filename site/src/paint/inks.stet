// The colors and pens that the canvases share.
import browser
import ../rules/cell { Cell }

// The bases have their customary hues, in shades that color-blind people can tell apart.
pub table of_cell(cell: Cell) -> Literal {
  :a       => "#2fb58a"
  :c       => "#4f9df0"
  :g       => "#f0bd2e"
  :t       => "#f06f52"
  :gap     => "#b48ae6"
  :unknown => "#8a938f66"
  :unread  => "transparent"
}

pub const plain: Literal = "#7f968c2e"
pub const agreeing: Literal = "#5c9485"
pub const differing: Literal = "#e8a2c0"
pub const on_color = "#10201a"

pub fn text(is_dark: Bool) -> Str {
  if is_dark { "#b3c0ba" } else { "#4a5852" }
}

pub fn font(pixels: F64, is_bold: Bool = false) -> Text {
  weight = if is_bold { 700 } else { 400 }
  "{weight} {pixels.to_fixed(0)}px ui-monospace, Menlo, Consolas, 'DejaVu Sans Mono', monospace"
}

// Letters fade in as the columns get wide enough to hold them. This goes from 0 to 1.
pub fn legibility(scale: F64) -> F64 { ((scale - 5.5) / 3.0).clamp(0.0, 1.0) }

pub fn letter_size(scale: F64) -> F64 { min(scale * 1.2, 13.0) }

// Wipes a canvas, and sizes it so that it's sharp on this screen.
pub fn fresh_pen(canvas: HTMLCanvasElement, width: F64, height: F64) -> CanvasRenderingContext2D? {
  ratio = window.device_pixel_ratio
  canvas.width = (width * ratio).round()
  canvas.height = (height * ratio).round()
  pen = try canvas.get_context("2d")
  pen.scale(ratio, ratio)
  pen.text_align = :center
  pen
}
