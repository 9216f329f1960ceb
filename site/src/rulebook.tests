import test_tabs { css, open_tab }

with test_tabs

test "the legend puts the solid arrow beside the ruling that falls" {
  tab = open_tab("/")
  expect tab.texts(css(".law li:has(.shot.stands)")) == ["It falls when any challenger stands."]
}
