import test_tabs { css, wait }
import ./helpers { in_view, sample_tab, tab_with }

with test_tabs

test "the page opens on the sample" {
  tab = sample_tab()
  expect tab.texts(css(".subject > *")) == ["Made-up sundews", "36 sequences · 720 columns"]
  expect tab.texts(css(".ruler span")) == ["1", "100", "200", "300", "400", "500", "600", "700"]
  expect tab.is_visible("Bog sundew 1")
  expect tab.color_at(css("#row-0"), 300.0, 10.0).a > 0
}

test "the keys zoom, except while a name is being typed" {
  tab = sample_tab()
  tab.press("l")
  wait(1s)
  expect in_view(tab) == "338–383"
  tab.type("Mark by name", "0")
  wait(1s)
  expect in_view(tab) == "338–383"
  tab.press_in(css("#over-rows"), "0")
  wait(1s)
  expect in_view(tab) == "1–720"
  tab.press("?")
  expect tab.is_visible("What counts as a difference")
}

test "the keys go round the windows, and do nothing if there are none" {
  tab = tab_with("Oak AAAAA\nElm CACAC")
  tab.press("n")
  tab.click("Oak")
  tab.type("Longest window", "1")
  for (key, title) in [("p", "Column 5"), ("n", "Column 1"), ("n", "Column 3")] {
    tab.press(key)
    expect tab.texts(css(".chosen .find-title strong")) == [title]
  }
}

test "the names can be given more room" {
  tab = sample_tab()
  tab.press_in(css(".names-divider"), "right")
  expect tab.bounding_box(css("#over-rows")).width == 704.0 and in_view(tab) == "1–720"
}

test "the page fits a phone, a tablet and a small laptop" {
  tab = sample_tab()
  for width in [360, 600, 920] {
    tab.resize(width, 800)
    expect not tab.overflows_horizontally(css("html, .viewer")) and in_view(tab) == "1–720"
  }
}
