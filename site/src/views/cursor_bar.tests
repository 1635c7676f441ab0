import test_tabs { BrowserTab, css, wait }
import ../helpers { click_cell, in_view, sample_tab, tab_with, trees }

with test_tabs

// Gives the cursor's symbol, column, position and the note after that.
fn reading(tab: BrowserTab, cursor: Str) -> Text {
  line = ".cursor-line.cursor-{cursor.lower_ascii()}"
  parts = tab.texts(css("{line} .symbol, {line} .position-note"))
  "{parts[0]}|{tab.value("Column of {cursor}")}|{tab.value("Position of {cursor}")}|{parts[1]}"
}

test "a click moves one cursor, and with Shift the other" {
  tab = tab_with(trees)
  click_cell(tab, 3, 9)
  tab.key_down("shift")
  click_cell(tab, 4, 5)
  tab.key_up("shift")
  expect reading(tab, "A") == "A|9|7|of 10" and reading(tab, "B") == "C|5|3|of 10"
  tab.click("Move cursor B")
  click_cell(tab, 3, 7)
  expect reading(tab, "A") == "A|9|7|of 10" and reading(tab, "B") == "-|7||gap after 5"

  (ring, rows) = (tab.bounding_box(css("#ring-b")), tab.bounding_box(css("#over-rows")))
  expect (ring.x - rows.x, ring.y - rows.y) == (192.0, 40.0)
}

test "the arrows move a cursor, and stop at the edges" {
  tab = tab_with(trees)
  for key in ["left", "up", "down", "right", "right", "right", "shift+right", "shift+up"] {
    tab.press_in(css("#over-rows"), key)
  }

  expect reading(tab, "A") == "N|4|4|of 12" and reading(tab, "B") == "T|12|12|of 12"
}

test "Home and End move the cursor in hand, and C takes the other one" {
  tab = tab_with(">Oak\nACGTACGTAC\n>Elm\nACGTTCGTAC")
  expect tab.value("Column of A") == "1" and tab.value("Column of B") == "10"
  for (key, a, b) in [
    ("end", "10", "10"),
    ("c", "10", "10"),
    ("home", "10", "1"),
    ("shift+left", "9", "1"),
  ] {
    tab.press_in(css("#over-rows"), key)
    expect tab.value("Column of A") == a and tab.value("Column of B") == b
  }
}

test "a typed position skips the row's dashes, and a number that's out of range is refused" {
  tab = tab_with(trees)
  tab.type("Row of A", "Elm")
  for (field, number) in [("Position", "6"), ("Position", "11"), ("Column", "0"), ("Column", "x")] {
    tab.type("{field} of A", number)
    tab.press("enter")
    expect reading(tab, "A") == "T|8|6|of 10"
  }

  expect tab.is_visible("Elm has 10 letters.") and tab.is_visible("The columns run from 1 to 12.")
}

test "the view follows a cursor" {
  tab = sample_tab()
  tab.click("Letters")
  tab.type("Column of A", "600")
  tab.press("enter")
  tab.type("Row of A", "Salt sundew 4")
  wait(1s)
  expect in_view(tab) == "578–622"
  expect tab.bounding_box(css("#ring-a")).overlaps(tab.bounding_box(css("#sheet")))
  tab.type("Row of A", "Bog sundew 2")
  expect not tab.bounding_box(css("#ring-a")).overlaps(tab.bounding_box(css(".sheet-head")))
}

fn reading_at(tab: BrowserTab, column: Int) -> Text {
  tab.type("Column of A", "{column}")
  tab.press("enter")
  reading(tab, "A")
}

test "question marks that pad a row read as dashes, with no position" {
  tab = tab_with(helpers.padded)
  expect [4, 3, 10].map(column => reading_at(tab, column))
    == ["A|4|1|of 6", "-|3||before its start", "-|10||past its end"]
}

test "a question mark that only starts a line has a position" {
  tab = tab_with(helpers.padded_and_wrapped)
  expect [6, 8].map(column => reading_at(tab, column)) == ["?|6|3|of 5", "G|8|4|of 5"]
}

test "an N ends the padding" {
  expect reading_at(tab_with(helpers.padded_up_to_n), 5) == "A|5|3|of 6"
}
