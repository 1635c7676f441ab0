import test_tabs { BrowserTab, css, wait }
import ../helpers { click_card, csv_lines, in_view, oak_tab, sample_tab, tab_with, trees }

with test_tabs

const titles = css(".find-title strong")

fn with_oaks_marked() -> BrowserTab {
  tab = tab_with(trees)
  tab.click("Oak1")
  tab.click("Oak2")
  tab
}

test "a window shows its columns, letters and evidence" {
  tab = with_oaks_marked()
  expect tab.texts(titles) == ["Columns 1–11"] and tab.is_visible("2+ differences")
  expect tab.texts(css(".find .weight-some_rows")) == ["G", "A", "C", "G", "C"]
  click_card(tab, 1)
  expect tab.texts(css(".evidence p")) == ["Nearest, with 2 differences: Fir and Yew."]
  tab.click("Copy the letters")
  expect tab.copied() == "ACGTACGTACG"
}

test "a length that's too short offers the shortest that works, which is drawn over its columns" {
  tab = with_oaks_marked()
  tab.type("Longest window", "1")
  expect tab.texts(titles) == []
  tab.click("Allow 2 columns")
  expect tab.texts(titles) == ["Columns 5–6"]
  band = tab.bounding_box(css("#over-rows .band"))
  expect (band.x - tab.bounding_box(css("#over-rows")).x, band.width) == (128.0, 64.0)
}

test "each row's own positions skip its dashes, and a lookalike is pointed out" {
  tab = tab_with("Oak --GGAC-TG\nAsh CCGTAC-TG\nElm CCGGA-CTG")
  tab.click("Oak")
  tab.click("Ash")
  click_card(tab, 1)
  expect tab.texts(titles) == ["Columns 5–9"]
  expect tab.texts(css(".own-positions li")) == ["Position 3–6 of Oak", "Position 5–8 of Ash"]
  expect tab.is_visible("Dashes and unknowns aside, these letters also occur in Elm.")
  expect csv_lines(tab) == ["1,5,9,2,ACTG,Oak,3,6,", "1,5,9,2,ACTG,Ash,5,8,"]
}

test "an unknown letter earns no window, and each empty search says why" {
  tab = tab_with("Oak ACGT\nElm ANGT")
  expect tab.has_text(css(".outcome"), "Tick the rows")
  tab.click("Oak")
  expect tab.has_text(css(".outcome"), "no column sets Elm apart")
  tab.click("Elm")
  expect tab.has_text(css(".outcome"), "Every row is marked")
}

test "choosing a window goes to it, and it's dropped when it stops distinguishing" {
  tab = sample_tab()
  click_card(tab, 1)
  wait(1s)
  band = tab.bounding_box(css("#over-rows .band.chosen"))
  expect (band.x - tab.bounding_box(css("#over-rows")).x, band.width) == (200.0, 320.0)
  tab.click("Fen sundew 2")
  expect tab.count(css(".band.chosen")) == 0 and tab.count(css(".evidence")) == 0
}

test "a shorter alignment can be opened while a window is chosen" {
  tab = sample_tab()
  click_card(tab, 1)
  helpers.paste_alignment(tab, trees)
  wait(1s)
  expect in_view(tab) == "1–12" and tab.texts(titles) == []
}

test "a window's number on the alignment chooses it, and its card lets it go" {
  tab = with_oaks_marked()
  tab.point_at(css("#over-tracks"), 176.0, 9.0)
  tab.pointer_down()
  tab.pointer_up()
  expect tab.count(css(".evidence")) == 1
  click_card(tab, 1)
  expect tab.count(css(".evidence")) == 0
}

test "a window has no letter where none of the marked rows was read" {
  tab = tab_with("Oak --GNAC-\nElm CCGTTCA")
  tab.click("Oak")
  click_card(tab, 1)
  expect tab.texts(css(".dna span")).join("") == "--GNAC-"
  expect tab.texts(css(".own-positions li")) == ["Position 1–4 of Oak"]
  tab.click("Copy the letters")
  expect tab.copied() == "GNAC"
}

// Ash is unread at the start, and has an unknown letter where Oak has a gap.
fn with_patchy_rows_marked() -> BrowserTab {
  tab = tab_with("Elm CCGTTTAC\nOak CCG-AUAG\nAsh --GNARCG")
  tab.click("Oak")
  tab.click("Ash")
  tab
}

test "a row whose positions don't hold the window's letters says what they do hold" {
  tab = with_patchy_rows_marked()
  click_card(tab, 1)
  expect tab.texts(css(".chosen .dna span")).join("") == "CCG-AT"
  expect tab.texts(css(".own-positions li"))
    == ["Position 1–5 of Oak", "Position 1–4 of Ash, which has GNAN"]
  tab.click("Copy the letters")
  expect tab.copied() == "CCGAT"
}

test "the download gives each row's own letters beside its positions, for each window in turn" {
  tab = with_patchy_rows_marked()
  expect csv_lines(tab) == [
    "1,1,6,1,CCGAT,Oak,1,5,",
    "1,1,6,1,GNAN,Ash,1,4,",
    "2,8,8,1,G,Oak,7,7,",
    "2,8,8,1,G,Ash,6,6,",
  ]
}

test "a window that's all gap has no letters to copy, and no positions" {
  tab = oak_tab("Oak A-A\nElm ACA", longest: 1)
  click_card(tab, 1)
  expect tab.texts(css(".own-positions li")) == ["No letters of Oak"]
  expect tab.is_disabled("Copy the letters")
  expect csv_lines(tab) == ["1,2,2,1,,Oak,,,"]
}

test "the download quotes a name that has a comma or a quotation mark" {
  tab = tab_with(">Quercus robur, Kew\nAC-GT\n>Elm\nACTGT\n>Ash \"B\"\nAC-GT")
  tab.click("Quercus robur, Kew")
  tab.click(`Set Ash "B" aside`)
  expect csv_lines(tab) == [`1,1,5,1,ACGT,"Quercus robur, Kew",1,4,"Ash ""B"""`]
}

test "the download says that it's UTF-8, so that Excel keeps a name's accents" {
  tab = tab_with("Chêne A\nOrme C")
  tab.click("Chêne")
  expect csv_lines(tab) == ["1,1,1,1,A,Chêne,1,1,"]
  expect tab.downloads()[0].body.starts_with("\u{feff}Window,")
}
