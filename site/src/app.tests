import test_tabs { css, open_tab }

with test_tabs

test "the page opens on the sample" {
  tab = open_tab("/")
  expect tab.texts(css(".subject > *")) == ["Made-up sundews", "36 sequences · 720 columns"]
  expect tab.texts(css(".ruler span"))[..3] == ["1", "50", "100"]
  expect tab.is_visible("Bog sundew 1")
  expect tab.color_at(css("#row-0"), 300.0, 10.0).a > 0
}
