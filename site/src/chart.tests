import test_tabs { css, open_tab }

with test_tabs

test "a sealed card whose request is met shows both its lock and a tick" {
  tab = open_tab("/?case=10")
  tab.resize(390, 760)
  expect tab.texts(css(".paper:has(.seal svg + svg) .name")) == ["Goose v. Hatter", "Re King Otto"]
}
