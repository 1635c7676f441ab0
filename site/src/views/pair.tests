import test_tabs { css }
import ../helpers { click_cell, tab_with, trees }

with test_tabs

test "differences are counted between the cursors and in all, leaving out what's unknown" {
  tab = tab_with(trees)
  click_cell(tab, 2, 6)
  tab.key_down("shift")
  click_cell(tab, 3, 3)
  expect tab.texts(css(".figure")) == [
    "2 differ from A to B 1 letter, 1 gap of 3 compared",
    "4 differ in all 2 letters, 2 gaps of 11 compared",
  ]
}

test "two cursors on one row measure its letters" {
  tab = tab_with(trees)
  click_cell(tab, 3, 4)
  tab.type("Row of B", "Elm")
  expect tab.texts(css(".pair strong")) == ["7 letters"]
}

test "a cursor steps from one difference to the next" {
  tab = tab_with(trees)
  tab.type("Row of B", "Fir")
  for column in ["5", "10"] {
    tab.click("Next difference")
    expect tab.value("Column of A") == column
  }

  expect tab.is_disabled("Next difference")
  tab.click("Previous difference")
  expect tab.value("Column of A") == "5" and tab.is_disabled("Previous difference")
}

test "the distances from cursor A's row are listed nearest first" {
  tab = tab_with("{trees}\nAsh NNNNNNNNNNNN")
  tab.click("Distances")
  expect tab.texts(css("tbody tr:has(button)"))
    == ["Oak2 1 90.9%", "Yew 2 81.8%", "Fir 2 80.0%", "Elm 3 75.0%", "Ash – –"]
  expect not tab.overflows_horizontally(css(".distances"))
  tab.type("Row of A", "Yew")
  expect tab.texts(css("tbody tr:has(button)"))[..2] == ["Oak1 2 81.8%", "Fir 2 77.7%"]
  tab.click(css("td button", text: "Elm"))
  expect tab.texts(css(".figure"))[1] == "3 differ in all 1 letter, 2 gaps of 11 compared"
}

test "a row that's alike in the one column that can be compared is listed first" {
  tab = tab_with(">Oak\nACGTACGTAC---\n>Elm\nACGTACGTAT---\n>Yew\n---------CAAA")
  tab.click("Distances")
  expect tab.texts(css("tbody tr:has(button)")) == ["Yew 0 100.0%", "Elm 1 90.0%"]
}

test "the cursor in hand steps over unknown letters and unread ends, and stops at a gap" {
  tab = tab_with("Oak ANCRA-TGAA\nElm CAC?ACUCN-")
  tab.click("Move cursor B")
  for column in ["8", "6", "1"] {
    tab.click("Previous difference")
    expect tab.value("Column of B") == column
  }

  expect tab.is_disabled("Previous difference")
  for column in ["6", "8"] {
    tab.click("Next difference")
    expect tab.value("Column of B") == column
  }

  expect tab.is_disabled("Next difference") and tab.value("Column of A") == "1"
}

test "a dash among a row's padding is no difference, and earns no window" {
  tab = tab_with(">Oak\nTTGACGTA\n>Elm\n??--CGTA")
  tab.click("Oak")
  expect tab.texts(css(".figure"))[1] == "0 differ in all 0 letters, 0 gaps of 4 compared"
  expect tab.count(css(".find")) == 0 and tab.has_text(css(".outcome"), "no column sets Elm apart")
}

test "a dash that's past the padding is a gap, even beside a question mark" {
  tab = tab_with(each(helpers.padded_and_wrapped, helpers.padded_up_to_n))
  expect tab.texts(css(".figure"))[1] == "1 differs in all 0 letters, 1 gap of 5 compared"
}
