// What the page tests share.
import test_tabs { BrowserTab, open_tab }

// This is small enough to work out every answer by hand, and each column is drawn 32 pixels wide.
pub const trees = """
  Oak1 ACGTACGTACGT
  Oak2 ACGNACGTACGA
  Elm  ACTTA--TACGT
  Fir  --GTCCGTATGT
  Yew  ACTTCCGNACGT
  """

pub fn paste_alignment(tab: BrowserTab, text: Str) {
  tab.click("Paste an alignment")
  tab.paste("Aligned sequences", text)
  tab.click("View it")
}

pub fn tab_with(text: Str) -> BrowserTab {
  tab = open_tab("/")
  paste_alignment(tab, text)
  tab
}
