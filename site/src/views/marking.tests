import test_tabs { css, open_blank_tab }
import ../helpers { oak_tab, rows_aside, tab_with, trees }

with test_tabs

const marked_names = css(".marked .name")

test "a new alignment has no marks, and a tick makes or removes one" {
  tab = tab_with(trees)
  expect tab.texts(marked_names) == [] and tab.is_disabled("Clear")
  for name in ["Oak1", "Fir", "Yew", "Fir"] { tab.click(css(".name", text: name)) }
  expect tab.texts(marked_names) == ["Oak1", "Yew"] and tab.is_visible("2 of 5 rows")
  tab.click("Clear")
  expect tab.is_visible("0 of 5 rows") and not tab.is_checked("Oak1")
}

test "Shift marks a run of rows" {
  tab = tab_with(trees)
  tab.click("Fir")
  tab.key_down("shift")
  tab.click("Oak2")
  expect tab.texts(marked_names) == ["Oak2", "Elm", "Fir"]
}

test "choosing a species by name replaces the marks" {
  tab = tab_with(trees)
  tab.click("Fir")
  tab.type("Mark by name", "oa")
  tab.press("enter")
  expect tab.texts(marked_names) == ["Oak1", "Oak2"]
}

test "setting a row aside unmarks it, and one or all come back as outside rows" {
  tab = tab_with(trees)
  tab.click("Oak1")
  tab.click("Oak2")
  for name in ["Yew", "Oak2", "Elm"] { tab.click("Set {name} aside") }
  expect rows_aside(tab) == ["Oak2", "Elm", "Yew"] and tab.is_visible("3 rows set aside")
  expect tab.texts(marked_names) == ["Oak1"] and not tab.is_checked("Oak2")
  tab.click("Bring Oak2 back")
  expect rows_aside(tab) == ["Elm", "Yew"] and tab.texts(marked_names) == ["Oak1"]
  tab.click("Bring all back")
  expect rows_aside(tab) == [] and tab.texts(marked_names) == ["Oak1"]
  expect not tab.is_visible("Bring all back")
}

test "a row can be set aside by keyboard and by touch" {
  tab = open_blank_tab()
  tab.add_touch_screen()
  tab.visit("/")
  tab.press_in("Bog sundew 2", "tab")
  tab.press("enter")
  expect rows_aside(tab) == ["Bog sundew 2"] and tab.is_focused("Bring Bog sundew 2 back")
  tab.resize(390, 800)
  tab.tap("Set Bog sundew 3 aside")
  expect rows_aside(tab) == ["Bog sundew 2", "Bog sundew 3"]
}

test "choosing by name leaves a row aside, and ticking it brings it back marked" {
  tab = tab_with(">Oak1\nAACCGTAG\n>Oak2\nAACCNTAG\n>Elm\nAACCATAG")
  tab.click("Oak1")
  tab.click("Oak2")
  expect tab.count(css(".find")) == 0
  tab.click("Set Oak2 aside")
  expect tab.texts(css(".find-title > :not(.rank)")) == ["Columns 1–8", "1+ differences"]
  tab.type("Mark by name", "Oak")
  expect tab.texts(css(".pick")) == ["Oak 1 row, and 1 set aside"]
  tab.press("enter")
  expect tab.texts(marked_names) == ["Oak1"] and rows_aside(tab) == ["Oak2"]
  tab.click("Set Elm aside")
  expect tab.count(css(".find")) == 0
  expect tab.texts(css(".obstacle > *"))
    == ["No row is left to compare against. Bring some back.", "2 rows are set aside."]
  tab.click("Oak2")
  expect tab.texts(marked_names) == ["Oak1", "Oak2"] and rows_aside(tab) == ["Elm"]
}

const three_rows = ">Oak\nACGT\n>Ash\nACGA\n>Elm\nACGA"

test "Clear and a Shift-tick that passes over a row leave it aside" {
  tab = oak_tab(three_rows)
  tab.click("Set Ash aside")
  tab.click("Clear")
  tab.click("Oak")
  tab.key_down("shift")
  tab.click("Elm")
  expect tab.texts(marked_names) == ["Oak", "Elm"] and rows_aside(tab) == ["Ash"]
  tab.click("Oak")
  expect tab.texts(marked_names) == [] and rows_aside(tab) == ["Ash"]
  tab.click("Ash")
  expect tab.texts(marked_names) == ["Oak", "Ash"] and rows_aside(tab) == []
}

test "the consensus and the distances still include a row that's aside" {
  tab = oak_tab(three_rows)
  tab.click("Set Ash aside")
  tab.point_at(css("#over-tracks"), 112.0, 50.0)
  expect tab.texts(css(".pointed")) == ["Column 4 · consensus A · 2 A, 1 T"]
  tab.click("Distances")
  expect tab.texts(css(".distances td")) == ["Ash", "1", "75.0%", "Elm", "1", "75.0%"]
}
