import test_tabs { css, open_tab }

with test_tabs

test "the page opens on the paddock" {
  tab = open_tab("/")
  expect tab.texts(css("h1")) == ["The Baas Have It"]
  expect tab.is_visible(css("#field"))
}
