import test_tabs { css }
import ./helpers { sample_tab }

with test_tabs

test "the page opens on the sample" {
  tab = sample_tab()
  expect tab.texts(css(".subject > *")) == ["Made-up sundews", "36 sequences · 720 columns"]
  expect tab.texts(css(".ruler span")) == ["1", "100", "200", "300", "400", "500", "600", "700"]
  expect tab.is_visible("Bog sundew 1")
  expect tab.color_at(css("#row-0"), 300.0, 10.0).a > 0
}
