import test_tabs { css, open_tab }
import time
import ./helpers { case_shown, play_model_answer, win_over_par }

with test_tabs

test "the docket keeps the best win, and never a worse one" {
  tab = open_tab("/?case=1")
  win_over_par(tab)
  tab.click("Docket")
  expect tab.texts(css(".totals")) == ["1 of 10 hats, and 2 of 30 feathers"]
  expect tab.texts(css(".won small")) == ["Par 1, your best 2"]
  tab.reload()
  play_model_answer(tab, written_cases[0])
  tab.reload()
  win_over_par(tab)
  tab.click("Docket")
  expect tab.texts(css(".totals")) == ["1 of 10 hats, and 3 of 30 feathers"]
  expect tab.texts(css(".won small")) == ["Par 1, your best 1"]
}

test "today's case goes by the date" {
  tab = open_tab("/")
  tab.click("Docket")
  tab.click("Today's case")
  digits = "{time.date(Clock.now())}".replace("-", "")
  expect case_shown(tab) == "Circuit case {digits}"
}
