import test_tabs { css, open_tab, wait }
import ./docket { written_cases }
import ./helpers { add, clerk, redirect }

test "following the hints wins every case at par" {
  for case in written_cases {
    var hearing = case.open_hearing()
    for _ in 0..case.par() { hearing.file(next_step(case, hearing) else panic("no hint")) }
    expect hearing.is_won()
  }
}

test "the clerk hints gently, and then bluntly" with test_tabs {
  tab = open_tab("/?case=2")
  tab.click("Hint")
  expect clerk(tab).starts_with("Re Neck Tax could do with a new challenger.")
  expect tab.texts(css(".hinted .name")) == ["Re Neck Tax"]
  tab.click("Hint")
  expect clerk(tab)
    == "Have Re Anatomy challenge Re Neck Tax instead of Beak v. Board. We never spoke."
  expect tab.texts(css(".hinted .name")) == ["Re Neck Tax", "Re Anatomy"]
  redirect(tab, "Re Anatomy", "Beak v. Board", "Re Neck Tax")
  expect tab.count(css(".hinted")) == 0
}

test "a hint builds on the player's own first move" with test_tabs {
  tab = open_tab("/?case=4")
  tab.click("Hint")
  add(tab, "Goose v. Hatter", "Re Lodgings")
  tab.click("Hint")
  expect clerk(tab).starts_with("Re Haste could do with a new challenger.")
}

test "the clerk says when par is out of reach, and has no hint after a win" with test_tabs {
  tab = open_tab("/")
  add(tab, "Re Jack Frost", "Re Poultry")
  tab.click("Hint")
  expect clerk(tab).starts_with("It can't be won at par from here.")
  add(tab, "Re Jack Frost", "Re Drizzle")
  expect tab.is_disabled("Hint")
}
