const far = Viewport(1000, 500.0)

test "it starts with every column, and can't be dragged or zoomed past them" {
  expect far.visible().label() == "1–1,000"
  expect far.moved(100.0, 300.0, 0.1) == far
  expect far.centered_on(5000.0, 10.0).visible().label() == "951–1,000"
}

test "a zoom keeps the column that's under the pointer" {
  expect far.moved(100.25, 0.0, 20.0).column_at(100.25) == 200
}

test "a short alignment isn't stretched, and has nothing past its end" {
  short = Viewport(4, 500.0)
  expect short.column_at(127.0) == 3 and short.column_at(128.0) is none
  expect short.column_at(-1.0) is none
  expect not short.can_zoom_in() and not short.can_zoom_out() and short.depth() == 1.0
}

test "a resize keeps the whole alignment in view, or else the scale" {
  expect far.resized(250.0).visible().label() == "1–1,000"
  expect far.centered_on(125.0, 10.0).resized(250.0).visible().label() == "101–125"
}

test "the ruler has round numbers" {
  expect far.ticks() == [1, 200, 400, 600, 800, 1000]
  expect far.centered_on(125.0, 10.0).ticks() == [110, 120, 130, 140, 150]
}

test "the stripes hold each visible column once, after any moves" (moves: List<(u8, i8, u8)>) {
  var viewport = far
  for (x, dx, factor) in moves {
    viewport = viewport.moved(F64(x), F64(dx), F64(factor) / 16.0)
  }

  var next = viewport.visible().start
  for stripe in viewport.stripes() {
    expect stripe.columns.start == next and stripe.columns.size() >= 1 and stripe.width >= 1.0
    next = stripe.columns.end
  }

  expect next == viewport.visible().end and viewport.visible().size() > 0
}
