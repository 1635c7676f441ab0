import test_tabs { css }
import ../helpers { click_card, csv_lines, grove, oak_tab }

with test_tabs

const headings = css(".find-title strong, .find-title .margin")
const warnings = css(".evidence .warning")

test "the other strand is read backward and complemented, and not just one of those" {
  tab = oak_tab(">Oak\nAACCGTAG\n>Elm\nCTACGGTT\n>Ash\nGATGCCAA\n>Fir\nTTGGCATC", longest: 20)
  click_card(tab, 1)
  expect tab.texts(headings) == ["Columns 1–8", "6+ differences"]
  expect tab.texts(warnings) == ["On the other strand, these letters also occur in Elm."]
}

test "on the other strand too, dashes are skipped, U is T, and half the letters are enough" {
  tab = oak_tab(">Oak\nAACCGTAG-\n>Elm\nCU-ACNNNN\n>Ash\nCT-ANNNNN", longest: 20)
  click_card(tab, 1)
  expect tab.texts(headings) == ["Columns 1–9", "4+ differences"]
  expect tab.texts(warnings) == ["On the other strand, these letters also occur in Elm."]
}

test "each strand has its own warning, and the other strand's comes second" {
  tab = oak_tab(">Oak\nAACCGTAG--\n>Elm\nTTAACCGTAG\n>Ash\nCTACGGTTAA", longest: 20)
  click_card(tab, 1)
  expect tab.texts(warnings) == [
    "Dashes and unknowns aside, these letters also occur in Elm.",
    "On the other strand, these letters also occur in Ash.",
  ]
}

test "a row with the letters on both strands is named only in the first warning" {
  tab = oak_tab(">Oak\nGAATTC--\n>Elm\nCCGAATTC", longest: 20)
  click_card(tab, 1)
  expect tab.texts(warnings) == ["Dashes and unknowns aside, these letters also occur in Elm."]
}

test "the other strand's warning shortens a long list of names" {
  tab = oak_tab(">Oak\nAACC\n>Elm\nGGTT\n>Ash\nGGTT\n>Fir\nGGTT", longest: 20)
  click_card(tab, 1)
  expect tab.texts(warnings)
    == ["On the other strand, these letters also occur in Elm and 2 others."]
}

test "a stretch that was never read earns no warning" {
  padding = each("----", "????")
  tab = oak_tab(">Oak\nAACCGTAG--\n>Elm\nGGAACC{padding}\n>Ash\nGGCTAC{padding}", longest: 20)
  click_card(tab, 1)
  expect tab.texts(headings) == ["Columns 1–10", "5+ differences"]
  expect tab.texts(css(".evidence p")) == ["Nearest, with 5 differences: Ash."]
}

test "question marks that pad a row aren't copied or downloaded" {
  tab = oak_tab(helpers.padded, longest: 20)
  click_card(tab, 1)
  expect tab.texts(headings) == ["Columns 1–11", "1+ differences"]
  tab.click("Copy the letters")
  expect tab.copied() == "ACGTAC"
  expect csv_lines(tab) == ["1,1,11,1,ACGTAC,Oak,1,6,"]
}

test "any other question mark is copied as N" {
  (fasta, dna) = each((helpers.padded_and_wrapped, "ACNGT"), (helpers.padded_up_to_n, "NNACGT"))
  tab = oak_tab(fasta, longest: 20)
  click_card(tab, 1)
  tab.click("Copy the letters")
  expect tab.copied() == dna
}

test "the line, the card and the CSV all say which rows were set aside" {
  tab = oak_tab(grove("Oak Elm Ash Fir Box"))
  tab.click("Set Fir aside")
  expect tab.texts(css(".outcome p"))
    == ["1 window where your rows match and those that remain differ. 1 row is set aside."]
  tab.click("Set Elm aside")
  click_card(tab, 1)
  expect tab.has_text(css(".outcome p"), "2 rows are set aside.")
  expect tab.texts(headings) == ["Columns 1–4", "2+ differences"]
  expect tab.texts(css(".evidence p")) == ["Nearest, with 2 differences: Ash and Box."]
  expect tab.texts(css(".verdicts li > *")) == ["Elm", "2 differences", "Fir", "not read here"]
  expect tab.texts(warnings) == []

  // A line that has a semicolon is quoted throughout, in case a spreadsheet splits there.
  expect csv_lines(tab) == [`"1","1","4","2","AACC","Oak","1","4","Elm; Fir"`]
}

test "with no row aside, nothing says that there is one" {
  tab = oak_tab(">Oak\nAA\n>Elm\nCC", longest: 20)
  click_card(tab, 1)
  expect tab.texts(css(".outcome p"))
    == ["1 window where your rows match and every other row differs."]
  expect tab.count(css(".verdicts")) == 0
}

test "both warnings name rows that are aside, and one that's just like hers is a warning too" {
  tab = oak_tab(">Oak\nAACC\n>Elm\nCCAA\n>Ash\nGGTT\n>Yew\nAACC")
  tab.click("Set Ash aside")
  tab.click("Set Yew aside")
  click_card(tab, 1)
  expect tab.texts(warnings) == [
    "Dashes and unknowns aside, these letters also occur in Yew.",
    "On the other strand, these letters also occur in Ash.",
    "can't be told from yours",
  ]
}
