import test_tabs { css, open_tab }
import ../helpers { tab_with, trees }

with test_tabs

test "a pasted alignment replaces the sample, which can be brought back" {
  tab = tab_with(trees)
  expect tab.texts(css(".subject > *")) == ["Pasted alignment", "5 sequences · 12 columns"]
  expect tab.texts(css(".rows .name")) == ["Oak1", "Oak2", "Elm", "Fir", "Yew"]
  tab.click("Paste an alignment")
  expect tab.value("Aligned sequences") == "" and tab.is_disabled("View it")
  tab.click("Use the sample")
  expect tab.is_visible("36 sequences · 720 columns")
}

test "rows that aren't aligned are refused, and the draft survives a cancel" {
  tab = open_tab("/")
  tab.click("Paste an alignment")
  tab.paste("Aligned sequences", "Oak ACGT\nElm ACG\nFir AC-T")
  expect tab.has_text(css(".draft-state"), "“Elm” has 3 columns, where others have 4.")
  expect tab.is_disabled("View it")
  tab.press("escape")
  expect tab.is_visible("36 sequences · 720 columns")
  tab.click("Paste an alignment")
  expect tab.value("Aligned sequences") == "Oak ACGT\nElm ACG\nFir AC-T"
}

test "a dropped file gives its text and its name, unless it isn't text" {
  tab = open_tab("/")
  tab.add_file("trace.ab1", "application/octet-stream", [0xff, 0xfe, 0xfd])
  tab.add_file("oaks.fasta", "text/plain", ">Red\nAC-\n>White\nACT".bytes)
  tab.click("Paste an alignment")
  tab.drop_files("Aligned sequences", ["trace.ab1"])
  expect tab.texts(css(".draft-state")) == ["“trace.ab1” isn't a plain text file."]
  tab.drop_files("Aligned sequences", ["oaks.fasta"])
  expect tab.texts(css(".draft-state")) == ["2 sequences · 3 columns, starting with “Red”"]
  tab.click("View it")
  expect tab.texts(css(".subject > *")) == ["oaks.fasta", "2 sequences · 3 columns"]
}

test "a file that isn't text doesn't hold up what was pasted" {
  tab = open_tab("/")
  tab.add_file("trace.ab1", "application/octet-stream", [0xff, 0xfe, 0xfd])
  tab.click("Paste an alignment")
  tab.paste("Aligned sequences", trees)
  tab.drop_files("Aligned sequences", ["trace.ab1"])
  expect tab.is_visible("“trace.ab1” isn't a plain text file.") and not tab.is_disabled("View it")
}

test "only the text in the box decides whether it can be viewed" {
  set_time_limit(120s)
  tab = open_tab("/")
  tab.add_file("trace.ab1", "application/octet-stream", [0xff, 0xfe, 0xfd])
  for text in [trees, "Oak A\nElm AC", ""] {
    tab.click("Paste an alignment")
    tab.type("Aligned sequences", text)
    tab.drop_files("Aligned sequences", ["trace.ab1"])
    expect tab.is_disabled("View it") == (text != trees)
    tab.click("Cancel")
    tab.click("Paste an alignment")
    expect tab.is_disabled("View it") == (text != trees)
    expect not tab.has_text(css(".draft-state"), "trace.ab1")
    tab.click("Cancel")
  }
}
