import test_tabs { css, open_tab }
import ./helpers { has_arrow, stamps }

with test_tabs

test "the chart shows the first case as it stands" {
  tab = open_tab("/")
  expect tab.texts(css(".year")) == ["1903", "1926", "1949", "1968", "1994"]
  expect stamps(tab) == "Fallen Stands Fallen Stands Stands"
  expect tab.texts(css(".seal")) == ["must stand", "must stand"]
  expect tab.count(css(".arrow")) == 3
  expect has_arrow(tab, "Re Poultry", "Goose v. Hatter")
  expect has_arrow(tab, "Crumb v. Crown", "Re Poultry")
  expect has_arrow(tab, "Re Drizzle", "Crumb v. Crown")
}
