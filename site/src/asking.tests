import test_tabs { BrowserTab, css, open_tab, wait }
import ./helpers {
  add, clerk, expect_desk_in_sight, filings, kept_key, open_for_long_explanation, open_from_docket,
  picked_out, redirect, stamps_now,
}

with test_tabs

fn is_asking(tab: BrowserTab) -> Bool {
  is_shown = tab.count(css(".speaker b")) == 1
  expect (tab.count(css(".desk [aria-pressed=true]")) == 1) == is_shown
  is_shown
}

fn ask(tab: BrowserTab, ruling: Str) -> Text {
  tab.press_in(ruling, "enter")
  clerk(tab)
}

test "the clerk explains one card after another, sealed or not, for free" {
  tab = open_tab("/?case=8")
  tab.click("Re Polly")
  tab.click("Why?")
  expect is_asking(tab) and tab.count(css(".chart [aria-pressed=true]")) == 0
  tab.click("Re Receipts")
  expect clerk(tab) == "Re Receipts has fallen, because Re Honk and Re Quills stand."
  expect picked_out(tab) == ["Re Honk → Re Receipts", "Re Quills → Re Receipts"]
  expect tab.texts(css(".ruling:not(.faded) .name")) == ["Re Receipts", "Re Honk", "Re Quills"]
  expect ask(tab, "Re Honk") == "Re Honk stands, because Re Translation has fallen."
  expect ask(tab, "Re Quills") == "Re Quills stands, with no challenger."
  expect tab.count(css(".arrow:not(.faded)")) == 0
    and tab.texts(css(".asked .name")) == ["Re Quills"]
  expect filings(tab) == "0" and tab.is_disabled("Undo")
}

test "a change skips to its end when a card is asked about" {
  tab = open_tab("/?case=8")
  add(tab, "Re Polly", "Re Quills")
  redirect(tab, "Re Honk", "Re Polly", "Re Parrots")
  tab.press("w")
  expect not tab.texts(css(".paper.fallen .name")).has("Re Quills")
  expect ask(tab, "Re Receipts") == "Re Receipts has fallen, because Re Honk stands."
  expect tab.texts(css(".paper.fallen .name")).has("Re Quills")
  at_once = stamps_now(tab)
  for _ in 0..8 {
    wait(300ms)
    expect tab.count(css(".struck, .spark")) == 0 and stamps_now(tab) == at_once
  }

  expect is_asking(tab)
  tab.click("Undo")
  expect not is_asking(tab)
}

test "skipping a change doesn't save it again, over another tab's later one" {
  (first, second) = (open_tab("/?case=4"), open_tab("/?case=4"))
  add(first, "Re Fees", "Re Haste")
  add(second, "Re Lodgings", "Re Bedtime")
  kept = second.stored(:local, kept_key(:written(4)))
  first.press("w")
  first.click("Re Fees")
  wait(6s)
  expect first.stored(:local, kept_key(:written(4))) == kept
}

test "a win's opinion opens and ends the asking, even if its change was skipped" {
  tab = open_tab("/?case=1")
  add(tab, "Re Jack Frost", "Re Drizzle")
  tab.press("w")
  if each(false, true) {
    expect ask(tab, "Goose v. Hatter").contains("stands, because")
  }

  expect is_asking(tab)
  wait(6s)
  tab.click("Back to the chart")
  expect not is_asking(tab)
}

test "the clerk names several challengers that have fallen, or are undecided" {
  tab = open_tab("/?case=5")
  add(tab, "Re Tassels", "Re Runoff")
  add(tab, "Florist's Case", "Re Runoff")
  tab.press("w")
  expect ask(tab, "Re Runoff")
    .starts_with("Re Runoff is undecided, because Re Begonias and Re Tassels are.")
  tab.press("escape")
  add(tab, "Re Bouquet", "Re Begonias")
  add(tab, "Re Bouquet", "Re Tassels")
  tab.press("w")
  expect ask(tab, "Re Runoff")
    == "Re Runoff stands, because Re Begonias, Re Tassels and Florist's Case have fallen."
}

test "an undecided ruling is traced to its loop, on the smallest phone" {
  tab = open_tab("/?case=5")
  tab.resize(320, 568)
  tab.click("Why?")
  tab.click("Re Watering")
  expect clerk(tab)
    == "Re Watering is undecided, because Re Runoff is. "
      + "The doubt comes from the loop of Re Begonias, Re Tassels and Re Flowerpots."
  expect picked_out(tab) == [
    "Re Begonias → Re Runoff",
    "Re Begonias → Re Tassels",
    "Re Flowerpots → Re Begonias",
    "Re Runoff → Re Watering",
    "Re Tassels → Re Flowerpots",
  ]
  expect tab.texts(css(".ruling.faded .name"))
    == ["Goose v. Hatter", "Florist's Case", "Re Bouquet"]
  expect_desk_in_sight(tab, 320, 568)
}

test "a very long explanation can be read, and doesn't hide the card that Tab reaches next" {
  set_time_limit(120s)
  (width, height) = each((320, 568), (568, 320), (1000, 640))
  tab = open_for_long_explanation(width, height)
  tab.press("w")
  expect ask(tab, "Re Millennium").size > 280
  tab.focus("Goose v. Hatter")
  for _ in 1..12 {
    tab.press("tab")
    wait(1s)
    expect not tab.bounding_box(css(".chart :focus")).overlaps(tab.bounding_box(css(".desk")))
    expect_desk_in_sight(tab, width, height)
  }
}

type Ending = escape | button | key | hint | undo | redo | withdrawal | start_over | other_case

test "asking ends on request, on a hint, and on any change of board or case" {
  set_time_limit(120s)
  tab = open_tab("/?case=8")
  add(tab, "Re Polly", "Re Quills")
  add(tab, "Re Finders", "Re Polly")
  tab.click("Undo")
  tab.press("w")
  tab.click("Re Receipts")
  expect is_asking(tab)
  match each(Ending.all) {
    :escape => tab.press("escape")
    :button => tab.click("Why?")
    :key => tab.press("w")
    :hint => tab.press("h")
    :undo => tab.click("Undo")
    :redo => tab.click("Redo")
    :withdrawal => tab.click("Withdraw filing 1")
    :start_over => tab.click("Start over")
    :other_case => open_from_docket(tab, "Bowler")
  }

  expect not is_asking(tab) and tab.count(css(".faded, .asked")) == 0
  tab.click("Goose v. Hatter")
  expect clerk(tab) == "Which ruling shall Goose v. Hatter challenge?"
}

test "a refused withdrawal is explained, and the asking goes on" {
  tab = open_tab("/?case=6")
  add(tab, "Re Soundings", "Re Cargo")
  redirect(tab, "Re Soundings", "Re Cargo", "Re Splash")
  tab.press("w")
  tab.click("Re Cargo")
  tab.click("Withdraw filing 1")
  expect clerk(tab).contains("because filing 2") and is_asking(tab)
  expect tab.count(css(".faded")) == 0
}

test "no drag files anything, whether it began before the asking or during it" {
  set_time_limit(120s)
  (handle, is_early) =
    (each("Re Polly", "Redirect: Re Honk challenges Re Polly"), each(true, false))
  tab = open_tab("/?case=8")
  tab.point_at(handle, 14.0, 14.0)
  if not is_early { tab.press("w") }
  tab.pointer_down()
  tab.point_at("Re Disguises", 20.0, 20.0)
  if is_early { tab.press("w") }
  tab.point_at("Re Quills", 20.0, 20.0)
  tab.pointer_up()
  tab.press_in("Re Disguises", "tab")
  tab.press("enter")
  tab.click("Re Quills")
  expect filings(tab) == "0" and clerk(tab) == "Re Quills stands, with no challenger."
}
