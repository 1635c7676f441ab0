import test_tabs { css }
import ../helpers { tab_with, trees }

with test_tabs

const marked_names = css(".marked .name")

test "a new alignment has no marks, and a tick makes or removes one" {
  tab = tab_with(trees)
  expect tab.texts(marked_names) == [] and tab.is_disabled("Clear")
  for name in ["Oak1", "Fir", "Yew", "Fir"] { tab.click(css(".name", text: name)) }
  expect tab.texts(marked_names) == ["Oak1", "Yew"] and tab.is_visible("2 of 5 rows")
  tab.click("Clear")
  expect tab.is_visible("0 of 5 rows") and not tab.is_checked("Oak1")
}

test "Shift marks a run of rows" {
  tab = tab_with(trees)
  tab.click("Fir")
  tab.key_down("shift")
  tab.click("Oak2")
  expect tab.texts(marked_names) == ["Oak2", "Elm", "Fir"]
}

test "choosing a species by name replaces the marks" {
  tab = tab_with(trees)
  tab.click("Fir")
  tab.type("Mark by name", "oa")
  tab.press("enter")
  expect tab.texts(marked_names) == ["Oak1", "Oak2"]
}
