import test_tabs { BrowserTab, css, open_tab, wait }
import ./helpers {
  add, clerk, entries, feathers, filings, has_arrow, middle_of, picked_out, redirect, stamps,
  stamps_now, tap_at, win_over_par,
}

with test_tabs

test "a filing is withdrawn from the middle, as one step, and what remains is kept" {
  tab = open_tab("/?case=8")
  expect entries(tab).is_empty() and tab.is_visible("Nothing has been filed.")
  add(tab, "Re Polly", "Re Quills")
  add(tab, "Re Finders", "Re Polly")
  redirect(tab, "Re Honk", "Re Polly", "Re Parrots")
  three = entries(tab)
  expect three == [
    "1. Re Polly challenges Re Quills",
    "2. Re Finders challenges Re Polly",
    "3. Re Honk challenges Re Parrots instead of Re Polly",
  ]
  tab.click("Withdraw filing 2")
  two = entries(tab)
  expect two == [three[0], "2. Re Honk challenges Re Parrots instead of Re Polly"]
  expect filings(tab) == "2" and not has_arrow(tab, "Re Finders", "Re Polly")
  expect clerk(tab) == "Withdrawn: Re Finders challenges Re Polly. No verdict changes."
  tab.click("Undo")
  expect entries(tab) == three and clerk(tab).starts_with("Restored to the record.")
  tab.click("Redo")
  expect entries(tab) == two and clerk(tab).starts_with("Struck from the record.")
  tab.reload()
  expect entries(tab) == two
  add(tab, "Re Polly", "Re Disguises")
  wait(6s)
  expect filings(tab) == "3" and feathers(tab) == "3 of 3 feathers"
}

test "a withdrawal that a later filing depends on is refused, and changes nothing" {
  tab = open_tab("/?case=6")
  add(tab, "Re Soundings", "Re Cargo")
  redirect(tab, "Re Soundings", "Re Cargo", "Re Splash")
  redirect(tab, "Re Soundings", "Re Wading", "Re Cargo")
  before = (entries(tab), stamps(tab))
  tab.click("Withdraw filing 1")
  expect clerk(tab) == "Filing 1 can't be withdrawn, because filing 2 would then be refused."

  // The clerk is heard even if something was in hand.
  tab.click("Re Drought")
  tab.click("Withdraw filing 2")
  expect clerk(tab) == "Filing 2 can't be withdrawn, because filing 3 would then be refused."
  expect filings(tab) == "3" and (entries(tab), stamps(tab)) == before
  tab.click("Undo")
  expect entries(tab) == before.0[..2]
}

test "a withdrawal spreads, and can win the case" {
  tab = open_tab("/?case=5")
  add(tab, "Re Tassels", "Re Bouquet")
  add(tab, "Re Bouquet", "Re Begonias")
  add(tab, "Goose v. Hatter", "Re Runoff")
  all_undecided = ["Undecided"; 8].join(" ")
  expect stamps(tab) == all_undecided
  tab.click("Withdraw filing 1")
  expect clerk(tab) == "Withdrawn: Re Tassels challenges Re Bouquet. 4 toppled, 4 revived."
  expect stamps_now(tab) == all_undecided
  wait(500ms)
  expect tab.texts(css(".paper.stands .name")) == ["Re Bouquet"]
  wait(6s)
  expect filings(tab) == "2" and feathers(tab) == "3 of 3 feathers"
  cited = tab.texts(css("cite"))
  expect cited.has("Re Bouquet challenges Re Begonias")
  expect not cited.has("Re Tassels challenges Re Bouquet")
  tab.reload()
  expect filings(tab) == "0"
  tab.click("Docket")
  expect tab.texts(css(".won small")) == ["Par 2, your best 2"]
}

test "a withdrawal from a won case is a better win, but only if the petition is still granted" {
  tab = open_tab("/?case=1")
  win_over_par(tab)
  tab.click("Withdraw filing 2")
  wait(6s)
  expect not tab.is_visible("Petition granted")
  expect tab.stored(:local, "overruled-again") == `{"fewest_filings":{"bowler":2}}`
  tab.click("Undo")
  tab.click("Withdraw filing 1")
  expect tab.stored(:local, "overruled-again") == `{"fewest_filings":{"bowler":1}}`
  wait(6s)
  expect tab.is_visible("Petition granted")
}

test "a second Enter doesn't withdraw a second filing, and Tab goes on from the record" {
  tab = open_tab("/?case=8")
  add(tab, "Re Polly", "Re Quills")
  add(tab, "Re Finders", "Re Polly")
  tab.press_in("Withdraw filing {each(1, 2)}", "enter")
  tab.press("enter")
  expect filings(tab) == "1"
  tab.press("tab")
  expect tab.is_focused("Withdraw filing 1")
}

test "the record neither covers the chart nor moves it, at any width" {
  set_time_limit(120s)
  (width, height) = each((320, 568), (999, 600), (1000, 640), (1366, 768))
  tab = open_tab("/?case=8")
  tab.resize(width, height)
  before = tab.bounding_box(css(".chart"))
  for _ in 0..4 {
    redirect(tab, "Re Translation", "Re Honk", "Re Disguises")
    redirect(tab, "Re Translation", "Re Disguises", "Re Honk")
  }

  tab.scroll_by(css("html"), 0.0, -5000.0)
  wait(1s)
  expect entries(tab).size == 8 and tab.bounding_box(css(".chart")) == before
  expect not tab.bounding_box(css(".record")).overlaps(before)
  expect not tab.overflows_horizontally(css("html, .brief, .record li"))
}

test "pointing at an entry or focusing it picks out its arrow, unless that was moved" {
  tab = open_tab("/?case=6")
  add(tab, "Re Soundings", "Re Cargo")
  redirect(tab, "Re Soundings", "Re Cargo", "Re Splash")
  redirect(tab, "Re Soundings", "Re Wading", "Re Cargo")
  is_by_keyboard = each(false, true)
  expected: List<List<Text>> = [[], ["Re Soundings → Re Splash"], ["Re Soundings → Re Cargo"]]
  for at in [0, 2, 1, 0, 2] {
    if is_by_keyboard {
      tab.focus("Withdraw filing {at + 1}")
    } else {
      tab.hover(css(".record li:nth-child({at + 1})"))
    }

    expect picked_out(tab) == expected[at]
  }

  if is_by_keyboard { tab.focus("Undo") } else { tab.hover("Undo") }
  expect tab.count(css(".arrow.faded")) == 0
}

test "the later of the pointer and the focus counts, and neither outlasts its entry" {
  tab = open_tab("/?case=8")
  add(tab, "Re Polly", "Re Quills")
  add(tab, "Re Finders", "Re Polly")
  tab.hover(css(".record li:first-child"))
  tab.focus("Withdraw filing 2")
  expect picked_out(tab) == ["Re Finders → Re Polly"]
  tab.hover("Withdraw filing 1")
  expect picked_out(tab) == ["Re Polly → Re Quills"]
  tab.hover("Undo")
  expect picked_out(tab) == ["Re Finders → Re Polly"]
  tab.press("ctrl+z")
  tab.press("ctrl+shift+z")
  expect entries(tab).size == 2 and tab.count(css(".arrow.faded")) == 0
}

test "a double click on Withdraw withdraws one filing, which can win the case" {
  set_time_limit(120s)
  (width, height) = each((1440, 900), (1920, 1080))
  tab = open_tab("/?case=5")
  tab.resize(width, height)
  add(tab, "Re Tassels", "Re Bouquet")
  add(tab, "Re Bouquet", "Re Begonias")
  add(tab, "Goose v. Hatter", "Re Runoff")
  tab.double_click("Withdraw filing 1")
  wait(6s)
  expect entries(tab)
    == ["1. Re Bouquet challenges Re Begonias", "2. Goose v. Hatter challenges Re Runoff"]
  expect feathers(tab) == "3 of 3 feathers"
}

test "two clicks a second apart withdraw two filings, and a double click on Undo takes two steps" {
  tab = open_tab("/?case=2")
  tab.resize(1440, 900)
  for challenger in ["Re Neck Tax", "Re Scarves"] { add(tab, challenger, "Re Brims") }
  tab.hover("Withdraw filing 1")
  for left in ["1. Re Scarves challenges Re Brims", ""] {
    tab.pointer_down()
    tab.pointer_up()
    expect entries(tab).join("") == left
    wait(1s)
  }

  for challenger in ["Re Neck Tax", "Re Scarves"] { add(tab, challenger, "Re Brims") }
  tab.double_click("Undo")
  expect entries(tab).is_empty()
}

// Case 8 with four filings, any of which can be withdrawn.
fn open_four_filings(width: Int, height: Int) -> BrowserTab {
  tab = open_tab("/?case=8")
  tab.resize(width, height)
  for challenger in ["Re Finders", "Re Quills", "Re Parrots", "Re Disguises"] {
    add(tab, challenger, "Re Polly")
  }

  expect filings(tab) == "4"
  wait(6s)
  tab
}

type DoublePress = quick_click | slow_click | quick_tap | slow_tap

fn press_twice(tab: BrowserTab, button: Str, how: DoublePress) {
  // A step scrolls to its target, so get that over with before measuring.
  paper = css(".brief:has(.record), .table > .record")
  tab.point_at(paper, 5.0, 5.0)
  tab.hover(button)
  if how == :quick_click { return tab.double_click(button) }
  place = middle_of(tab.bounding_box(button))
  for _ in 0..2 {
    if how == :slow_click {
      tab.pointer_down()
      tab.pointer_up()
    } else {
      tap_at(tab, paper, place)
    }

    wait(if how == :quick_tap { 100ms } else { 400ms })
  }
}

test "a double click or tap withdraws just the filing that it began on, in any row and window" {
  set_time_limit(120s)
  (width, height) = each((390, 700), (900, 700), (1366, 768), (1920, 1080))
  tab = open_four_filings(width, height)
  all = tab.texts(css(".record .words"))
  for how in DoublePress.all {
    for at in 0..all.size {
      press_twice(tab, "Withdraw filing {at + 1}", how)
      expect tab.texts(css(".record .words")) == all.filter(words => words != all[at])
      tab.press("ctrl+z")
      wait(6s)
    }
  }
}

test "a double click that closes a dialog doesn't withdraw the filing behind it" {
  tab = open_four_filings(1920, 1080)
  place = middle_of(tab.bounding_box("Withdraw filing 2"))
  tab.click(each("Rules", "Docket"))
  wait(1s)
  dialog = tab.bounding_box(css("dialog"))
  tab.point_at(css("dialog"), place.x - dialog.x, place.y - dialog.y)
  tab.double_click(css("dialog"))
  expect tab.count(css("dialog")) == 0 and filings(tab) == "4"
}
