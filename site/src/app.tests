import test_tabs { css, open_tab }

with test_tabs

test "the page opens on the sample" {
  tab = open_tab("/")
  expect tab.texts(css("h1")) == ["Qingshui River Viaduct (sample)"]
}
