import test_tabs { css }
import ../helpers { point_at_cell, tab_with, trees }

with test_tabs

test "pointing at a cell gives its position, and pointing at the strip gives the votes" {
  tab = tab_with(trees)
  point_at_cell(tab, 3, 8)
  expect tab.texts(css(".pointed")) == ["Column 8 · T at position 6 · Elm"]
  tab.point_at(css("#over-tracks"), 176.0, 60.0)
  expect tab.texts(css(".pointed")) == ["Column 6 · consensus C · 4 C, 1 gap"]
  tab.hover("Whole")
  expect tab.has_text(css(".pointed"), "Drag to pan")
}

test "a long name doesn't make the line grow under the pointer" {
  tab = tab_with(">{"Quercus robur ".repeat(20)}\nACGT\n>Elm\nACGA")
  height = tab.bounding_box(css(".status-line")).height
  point_at_cell(tab, 1, 2)
  expect tab.bounding_box(css(".status-line")).height == height
}

test "the arrow keys give a column's votes" {
  tab = tab_with(trees)
  tab.press_in(css("#over-rows"), "right")
  expect tab.texts(css(".pointed")) == ["Column 2 · consensus C · 4 C, 1 unknown"]
}

test "either cursor's keys say the same of each column as the mouse does" {
  set_time_limit(120s)
  tab = tab_with(trees)
  for steps in 1..12 {
    for (key, column) in [("right", steps), ("shift+left", 11 - steps)] {
      tab.press_in(css("#over-rows"), key)
      by_keys = tab.texts(css(".pointed"))
      tab.point_at(css("#over-tracks"), F64(column * 32 + 16), 60.0)
      expect by_keys == tab.texts(css(".pointed"))
    }
  }
}
