import test_tabs { BrowserTab, css, wait }
import ../helpers { card_button, csv_lines, grove, in_view, oak_tab, rows_aside, tab_with }

with test_tabs

const titles = css(".near-miss-title")
const verdicts = css(".verdicts li > *")
const chosen = css(".chosen .find-title > :not(.rank)")

fn expect_ash_and_then_fir(tab: BrowserTab) {
  expect tab.texts(titles) == [
    "Columns 9–12 would have 3+ differences, without:",
    "Columns 1–4 would have 2+ differences, without:",
  ]
  expect tab.texts(verdicts) == ["Ash", "not read here", "Fir", "not read here"]
  expect tab.is_visible("No window this short sets your rows apart.")
  expect tab.count(css(".find, .rank, .band, .pip, .dna")) == 0
  expect not tab.is_visible("Download as CSV") and not tab.is_visible("Copy the letters")
}

test "near misses are listed below the message, until there's a window" {
  tab = oak_tab(grove("Oak Elm Ash Fir"))
  expect_ash_and_then_fir(tab)
  tab.click("Allow 6 columns")
  expect tab.texts(css(".find-title strong")) == ["Columns 4–9"] and tab.texts(titles) == []
}

test "taking a near miss sets its row aside, and chooses its window" {
  tab = oak_tab(grove("Oak Elm Ash Fir"))
  tab.click("Set 1 row aside for 9–12")
  expect tab.count(css(".find")) == 1 and tab.texts(chosen) == ["Columns 9–12", "3+ differences"]
  expect tab.is_focused(card_button(1))
  expect tab.has_text(css(".outcome"), "1 row is set aside.")
  expect tab.texts(verdicts) == ["Ash", "not read here"]
  expect csv_lines(tab) == ["1,9,12,3,TCCA,Oak,9,12,Ash"]
  tab.click("Bring Ash back")
  expect_ash_and_then_fir(tab)
}

test "a near miss names each of its rows, and has at most half of those still outside" {
  tab = oak_tab(grove("Oak Elm Ash Fir Box"))
  expect tab.texts(titles) == [
    "Columns 1–4 would have 2+ differences, without:",
    "Columns 9–12 would have 3+ differences, without:",
  ]
  expect tab.texts(verdicts)
    == ["Fir", "not read here", "Ash", "not read here", "Box", "partly read here"]
  tab.click("Set 2 rows aside for 9–12")
  expect rows_aside(tab) == ["Ash", "Box"]
  tab.click("Bring all back")
  tab.click("Set Elm aside")
  expect tab.texts(verdicts) == ["Fir", "not read here"]
  expect tab.has_text(css(".outcome"), "1 row is set aside.")
  tab.click("Set 1 row aside for 1–4")
  expect tab.texts(chosen) == ["Columns 1–4", "2+ differences"]
  expect tab.texts(verdicts) == ["Elm", "2 differences", "Fir", "not read here"]
}

test "a row that's just like hers is a near miss by itself, and is still warned of" {
  tab = oak_tab(grove("Oak Elm Ash Yew Lime"))
  expect tab.texts(titles) == ["Columns 1–4 would have 2+ differences, without:"]
  expect tab.texts(verdicts) == ["Yew", "can't be told from yours"]
  expect tab.texts(css(".near-miss .warning")) == ["can't be told from yours"]
  tab.click("Set 1 row aside for 1–4")
  expect tab.is_visible("Dashes and unknowns aside, these letters also occur in Yew.")
}

test "a marked row is never part of a near miss" {
  tab = tab_with(">Oak1\nAACCGTAG\n>Oak2\nAACCNTAG\n>Elm\nAACCATAG")
  tab.click("Oak1")
  tab.click("Oak2")
  expect tab.count(css(".find, .near-misses")) == 0
}

test "of six that tie, the five with the highest rows are listed" {
  tab = oak_tab(
    ">Oak\nAAAAAA\n>P1\nCCCCCA\n>P2\nCCCCAC\n>P3\nCCCACC\n>P4\nCCACCC\n>P5\nCACCCC\n>P6\nACCCCC",
    longest: 1,
  )
  expect tab.texts(css(".near-miss .whole-name")) == ["P1", "P2", "P3", "P4", "P5"]
  expect tab.texts(titles)
    == [6, 5, 4, 3, 2].map(column => "Column {column} would have 1+ differences, without:")
}

test "going to a near miss's columns changes nothing else" {
  same = "A".repeat(200)
  tab = oak_tab(">Oak\n{same}AAAA{same}\n>Elm\n{same}CCCC{same}\n>Yew\n{same}AAAA{same}")
  before = tab.texts(css(".panel, .cursor-bar"))
  expect in_view(tab) == "1–404"
  tab.click("Go to 201–204")
  wait(1s)
  expect in_view(tab) == "180–225"
  expect tab.texts(css(".panel, .cursor-bar")) == before and rows_aside(tab) == []
  expect tab.count(css(".band, .rank")) == 0 and tab.value("Color") == "consensus"
}

test "a smaller alignment can be opened while rows are listed, and Undo lists them again" {
  tab = oak_tab(grove("Oak Elm Ash Fir Box"))
  if each(false, true) { tab.click("Set 2 rows aside for 9–12") }
  before = tab.texts(css(".outcome, .near-miss, .find-title"))
  helpers.paste_alignment(tab, "Oak AC\nElm AG")
  expect tab.texts(css(".outcome")) == ["Tick the rows of your species to find what sets it apart."]
  expect tab.texts(verdicts) == []
  tab.click("Undo")
  expect tab.texts(css(".outcome, .near-miss, .find-title")) == before
}
