// Where the person is looking.
import extra/gestures { Motion }
import ../rules/span { Span }
import ../rules/viewport { Viewport }
import ./study

const glide_ms = 380.0

// The width is a guess until the page has been laid out.
pub var frame = Viewport(study.alignment.width, 800.0)

// A press during a glide builds on where that was going, so two quick zooms go twice as far.
var goal: Viewport? = none
live settled = @goal else @frame

action glide(target: Viewport) {
  restart if running

  @goal = target
  from = copy @frame
  started = await Window.next_frame()
  var time = if Window.matches_media("(prefers-reduced-motion: reduce)") { 1.0 } else { 0.0 }
  while time < 1.0 {
    @frame = from.resized(@frame.pixels).toward(target, time * time * (3.0 - 2.0 * time))
    time = (await Window.next_frame() - started) / glide_ms
  }

  (@frame, @goal) = (target.resized(@frame.pixels), none)
}

fn jump(take target: Viewport) {
  glide.stop()
  (@frame, @goal) = (target, none)
}

pub fn resize(pixels: F64) { @frame = @frame.resized(pixels) }

pub fn start_over() { jump(Viewport(study.alignment.width, @frame.pixels)) }

pub fn follow(motion: Motion) { jump(@frame.moved(motion.x, motion.dx, motion.scale)) }

pub fn center_on(column: F64) { jump(@frame.centered_on(column, @frame.scale)) }

pub fn zoom_at(x: F64, factor: F64) { glide(@settled.moved(x, 0.0, factor)) }

pub fn zoom_by(factor: F64) { zoom_at(@frame.pixels / 2.0, factor) }

pub fn zoom_to_depth(depth: F64) {
  jump(@frame.centered_on(@frame.middle(), @frame.scale_at_depth(depth)))
}

pub fn show_whole() { glide(@frame.whole()) }

pub fn show_letters() { zoom_by(viewport.reading_scale / @settled.scale) }

pub fn read(columns: Span) { glide(@settled.reading(columns)) }

pub fn bring_into_view(column: Size) {
  target = @settled.revealing(column)
  if target != @settled { glide(target) }
}
