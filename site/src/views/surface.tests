import test_tabs { BrowserTab, css, wait }
import ../helpers { in_view, sample_tab }

with test_tabs

const rows = css("#over-rows")

// This shows 45 columns, each 16 pixels wide.
fn zoomed_in() -> BrowserTab {
  tab = sample_tab()
  tab.click("Letters")
  wait(1s)
  expect in_view(tab) == "338–383"
  tab
}

test "two quick zooms both count, and Whole goes back" {
  tab = sample_tab()
  expect in_view(tab) == "1–720" and tab.is_disabled("Zoom out")
  tab.click("Zoom in")
  tab.click("Zoom in")
  wait(1s)
  expect in_view(tab) == "271–450"
  tab.click("Whole")
  wait(1s)
  expect in_view(tab) == "1–720"
  tab.type("Zoom", "100")
  expect in_view(tab) == "349–372" and tab.is_disabled("Zoom in")
}

test "a drag pans, and ends when the button is let go" {
  tab = zoomed_in()
  tab.point_at(rows, 300.0, 360.0)
  tab.pointer_down()
  tab.point_at(rows, 140.0, 360.0)
  tab.pointer_up()
  tab.point_at(rows, 500.0, 360.0)
  expect in_view(tab) == "348–393"
}

test "the wheel pans sideways, scrolls the rows, and zooms over the strip" {
  tab = zoomed_in()
  tab.scroll_by(rows, 160.0, 0.0)
  tab.scroll_by(rows, 0.0, 100.0)
  expect in_view(tab) == "348–393"
  for _ in 0..20 { tab.scroll_by(css("#over-tracks"), 0.0, 500.0) }
  expect in_view(tab) == "1–720"
}

test "a pinch zooms, and a touch that's interrupted leaves no finger behind" {
  tab = sample_tab()
  tab.finger_down(rows, 600.0, 360.0)
  tab.cancel_touch()
  tab.finger_down(rows, 101.0, 360.0)
  tab.finger_down(rows, 201.0, 360.0, finger: 2)
  tab.finger_move(rows, 301.0, 360.0, finger: 2)
  expect in_view(tab) == "51–411"
}

test "a press on the map goes there, even in the middle of a glide" {
  tab = zoomed_in()
  tab.click("Whole")
  tab.point_at(css("#overview"), 100.0, 10.0)
  tab.pointer_down()
  tab.pointer_up()
  wait(1s)
  expect in_view(tab) == "78–123"
  expect (tab.bounding_box(css(".lens")).x - tab.bounding_box(rows).x).round() == 77.0
}
