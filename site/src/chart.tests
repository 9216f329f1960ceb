import test_tabs { css, open_tab }
import ./docket { written_cases }
import ./helpers { play_model_answer }

with test_tabs

test "a sealed card whose request is met shows both its lock and a tick" {
  tab = open_tab("/?case=10")
  tab.resize(390, 760)
  expect tab.texts(css(".paper:has(.seal svg + svg) .name")) == ["Goose v. Hatter", "Re King Otto"]
}

test "the longest ribbon has room for its lock, its tick and its words" {
  (width, height) = each((340, 640), (1366, 768))
  tab = open_tab("/?case=4")
  tab.resize(width, height)
  play_model_answer(tab, written_cases[3])
  tab.click("Back to the chart")
  expect tab.texts(css(".seal:has(.lock + .tick)")) == ["must be undecided", "must be undecided"]
  expect not tab.overflows_horizontally(css("main .seal"))
}
