import test_tabs { css, wait }
import ./helpers { click_card, in_view, sample_tab, tab_with }

with test_tabs

test "the page opens on the sample" {
  tab = sample_tab()
  expect tab.texts(css(".subject > *")) == ["Made-up sundews", "36 sequences · 720 columns"]
  expect tab.texts(css(".ruler span")) == ["1", "100", "200", "300", "400", "500", "600", "700"]
  expect tab.is_visible("Bog sundew 1")
  expect tab.color_at(css("#row-0"), 300.0, 10.0).a > 0
}

test "the example in README.md runs as shown" {
  tab = tab_with(
    ">Oak 1\nATGCCGTA-CGTTA\n>Oak 2\nATGCCGTA-CGTTG\n>Elm\nATGTCGTAGCGTTA\n>Ash\nATGCCATAGCGTTA"
  )
  tab.click("Oak 1")
  tab.click("Oak 2")
  expect tab.texts(css(".find-title > *")) == ["1", "Columns 1–13", "2+ differences"]
  click_card(tab, 1)
  expect tab.texts(css(".evidence p")) == ["Nearest, with 2 differences: Elm and Ash."]
  expect tab.texts(css(".own-positions li")) == ["Position 1–12 of Oak 1", "Position 1–12 of Oak 2"]
  tab.click("Copy the letters")
  expect tab.copied() == "ATGCCGTACGTT"
}

test "the keys zoom, except while a name is being typed" {
  tab = sample_tab()
  tab.press("l")
  wait(1s)
  expect in_view(tab) == "338–383"
  tab.type("Mark by name", "0")
  wait(1s)
  expect in_view(tab) == "338–383"
  tab.press_in(css("#over-rows"), "0")
  wait(1s)
  expect in_view(tab) == "1–720"
  tab.press("?")
  expect tab.is_visible("What counts as a difference")
}

test "the keys go round the windows, and do nothing if there are none" {
  tab = tab_with("Oak AAAAA\nElm CACAC")
  tab.press("n")
  tab.click("Oak")
  tab.type("Longest window", "1")
  for (key, title) in [("p", "Column 5"), ("n", "Column 1"), ("n", "Column 3")] {
    tab.press(key)
    expect tab.texts(css(".chosen .find-title strong")) == [title]
  }
}

test "the page fits a phone, a tablet and a small laptop" {
  tab = sample_tab()
  for width in [360, 600, 920] {
    tab.resize(width, 800)
    expect not tab.overflows_horizontally(css("html, .viewer")) and in_view(tab) == "1–720"
  }
}

// Each row is the same but for one letter in every hundred, whose place goes by the row's number.
fn long_alignment(rows: Int, hundreds: Int) -> Text {
  var text = ""
  for row in 0..rows {
    text.add(">Plant {row + 1}\n")
    text.add("{"A".repeat(row)}C{"A".repeat(99 - row)}\n".repeat(hundreds))
  }

  text
}

test "sixty rows of ten thousand columns can be opened, searched and read" {
  set_time_limit(180s)
  tab = sample_tab()
  tab.add_file("long.fasta", "text/plain", long_alignment(60, 100).bytes)
  tab.click("Paste an alignment")
  tab.drop_files("Aligned sequences", ["long.fasta"])
  tab.click("View it")
  tab.click("Plant 15")
  expect tab.texts(css(".outcome strong")) == ["100 windows"] and tab.count(css(".find")) == 30
  tab.click("Show more")
  expect tab.count(css(".find")) == 60

  // The C in column 15 is too near the edge to rank first.
  click_card(tab, 1)
  wait(1s)
  expect tab.texts(css(".own-positions li")) == ["Position 105–124 of Plant 15"]
  tab.click("Plant 16")
  expect tab.has_text(css(".outcome"), "No window works, even at 60 columns.")
}

test "random use never breaks the page" {
  set_time_limit(180s)
  tab_with(helpers.trees).run_random_steps(120)
}
