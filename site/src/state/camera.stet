// Where the person is looking.
import ../rules/viewport { Viewport }
import ./study

// The width is a guess until the page has been laid out.
pub var frame = Viewport(study.alignment.width, 800.0)

pub fn resize(pixels: F64) { @frame = @frame.resized(pixels) }

pub fn start_over() { @frame = Viewport(study.alignment.width, @frame.pixels) }
