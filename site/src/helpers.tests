// What the page tests share.
import test_tabs { BrowserTab, css, open_tab }

// This is small enough to work out every answer by hand, and each column is drawn 32 pixels wide.
pub const trees = """
  Oak1 ACGTACGTACGT
  Oak2 ACGNACGTACGA
  Elm  ACTTA--TACGT
  Fir  --GTCCGTATGT
  Yew  ACTTCCGNACGT
  """

// In each of these, Oak is padded with question marks. In the last two, it also has one that isn't
// padding: at the start of its second line, and after an N.
pub const padded = ">Oak\n???ACGTAC??\n>Elm\nTTGACGAACGG"
pub const padded_and_wrapped = ">Oak\n?-?AC\n?-GT-?\n>Elm\nTTTACGAGTCC"
pub const padded_up_to_n = ">Oak\n?N?-ACGT\n>Elm\nTTTTACGT"

// Ash and Fir are short reads, Box has unknown letters, and Yew is just like Oak.
table letters_of(name: Str) -> Str {
  "Oak" or "Yew" => "AACCGTAGTCCA"
  "Ash"          => "GACTGT------"
  "Fir"          => "------AGCTCG"
  "Box"          => "GACTGTAGNNCN"
  else           => "GACTGTAGCTCG"
}

pub fn grove(names: Str) -> Text {
  names.split(' ').list().map(name => ">{name}\n{letters_of(name)}\n").join("")
}

// Oak alone is marked.
pub fn oak_tab(fasta: Str, longest: Int = 4) -> BrowserTab {
  tab = tab_with(fasta)
  tab.click("Oak")
  tab.type("Longest window", "{longest}")
  tab
}

pub fn rows_aside(tab: BrowserTab) -> List<Text> { tab.texts(css(".rows .aside .name")) }

// Cards count from 1, as they do on the page.
pub fn card_button(number: Int) -> Text { css("#find-button-{number - 1}") }

// This opens the card, or closes it.
pub fn click_card(tab: BrowserTab, number: Int) { tab.click(card_button(number)) }

// Downloads the CSV, checks its header, and gives the lines after that.
pub fn csv_lines(tab: BrowserTab) -> List<Text> {
  tab.click("Download as CSV")
  download = tab.downloads().last() else panic("there's a download")
  lines = download.text().lines()
  expect lines[0]
    == "Window,First column,Last column,Fewest differences,Letters,Row,First position,Last position,Set aside"
  lines[1..].map(line => Text(line))
}

pub fn paste_alignment(tab: BrowserTab, text: Str) {
  tab.click("Paste an alignment")
  tab.paste("Aligned sequences", text)
  tab.click("View it")
}

pub fn tab_with(text: Str) -> BrowserTab {
  tab = open_tab("/")
  tab.set_frame_rate(10)
  paste_alignment(tab, text)
  tab
}

// The window is sized so that each of the sample's 720 columns starts out one pixel wide.
pub fn sample_tab() -> BrowserTab {
  tab = open_tab("/")
  tab.set_frame_rate(10)
  spare = tab.bounding_box(css("#over-rows")).width - 720.0
  tab.resize(1280 - spare.to_int_clamped(-1000, 1000), 800)
  tab
}

pub fn in_view(tab: BrowserTab) -> Text { tab.texts(css(".in-view"))[0].replace("Columns ", "") }

// Rows and columns count from 1 here, in an alignment that's as small as `trees`.
pub fn point_at_cell(tab: BrowserTab, row: Int, column: Int) {
  tab.point_at(css("#over-rows"), F64(column * 32 - 16), F64(row * 20 - 10))
}

pub fn click_cell(tab: BrowserTab, row: Int, column: Int) {
  point_at_cell(tab, row, column)
  tab.pointer_down()
  tab.pointer_up()
}
