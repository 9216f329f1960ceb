import test_tabs { css, open_tab, role, wait }
import ./helpers { add, clerk, open_from_docket, redirect, stamps, stamps_now }

with test_tabs

test "the consequences spread one ruling at a time" {
  tab = open_tab("/")
  add(tab, "Re Jack Frost", "Re Drizzle")
  expect stamps_now(tab) == "Fallen Stands Fallen Stands Stands"
  wait(500ms)
  expect stamps_now(tab) == "Fallen Stands Fallen Fallen Stands"
  wait(420ms)
  expect stamps_now(tab) == "Fallen Stands Stands Fallen Stands"
  wait(840ms)
  expect stamps_now(tab) == "Stands Fallen Stands Fallen Stands"
}

test "the chart ends up right when one change interrupts another" {
  tab = open_tab("/")
  add(tab, "Re Jack Frost", "Re Drizzle")
  wait(500ms)
  add(tab, "Re Jack Frost", "Re Poultry")
  expect stamps(tab) == "Stands Fallen Stands Fallen Stands"
  tab.click("Back to the chart")
  tab.click("Undo")
  tab.click("Undo")
  wait(900ms)
  tab.click("Redo")
  tab.click("Undo")
  expect stamps(tab) == "Fallen Stands Fallen Stands Stands"
}

// Winning case 1 takes four waves, and the second is due at 840 ms.
test "a win's opinion opens sooner if its change is skipped" {
  (is_skipped, due) = each((false, 2600ms), (true, 1760ms))
  tab = open_tab("/")
  add(tab, "Re Jack Frost", "Re Drizzle")
  wait(500ms)
  tab.press("w")
  if is_skipped { tab.click("Re Poultry") }
  wait(due - 600ms)
  expect not tab.is_visible("Petition granted") and not tab.is_visible("Opinion")
  wait(200ms)
  expect tab.is_visible("Petition granted")
}

test "a win that Redo brings back offers its opinion, and doesn't open it" {
  tab = open_tab("/")
  add(tab, "Re Jack Frost", "Re Drizzle")
  tab.click("Undo")
  tab.click("Redo")
  wait(6s)
  expect not tab.is_visible("Petition granted")
  tab.click("Opinion")
  expect tab.is_visible("Petition granted")
}

test "a win that's left while it spreads opens no opinion in the next case" {
  tab = open_tab("/")
  add(tab, "Re Jack Frost", "Re Drizzle")
  open_from_docket(tab, "Bonnet")
  opening = stamps_now(tab)
  expect stamps(tab) == opening and not tab.is_visible("Petition granted")
}

test "a hint empties the hand, and then lasts until the board changes" {
  tab = open_tab("/")
  tab.click("Re Poultry")
  tab.click("Hint")
  gentle = clerk(tab)
  expect gentle.starts_with("Re Drizzle could do with")
    and tab.count(css("[aria-pressed=true]")) == 0
  for interruption in ["Re Poultry", "Why?"] {
    tab.click(interruption)
    expect clerk(tab) != gentle
    tab.press("escape")
    expect clerk(tab) == gentle and tab.texts(css(".hinted .name")) == ["Re Drizzle"]
  }

  add(tab, "Re Poultry", "Crumb v. Crown")
  expect clerk(tab).contains("under seal") and tab.texts(css(".hinted .name")) == ["Re Drizzle"]
  tab.click("Hint")
  expect clerk(tab).ends_with("We never spoke.")
  add(tab, "Re Jack Frost", "Re Poultry")
  expect tab.count(css(".hinted")) == 0
}

test "what the clerk says while the player is asking why goes with the asking" {
  tab = open_tab("/?case=6")
  add(tab, "Re Soundings", "Re Cargo")
  redirect(tab, "Re Soundings", "Re Cargo", "Re Splash")
  filed = clerk(tab)
  tab.press("w")
  tab.click("Withdraw filing 1")
  expect clerk(tab).contains("can't be withdrawn")
  tab.press("escape")
  expect clerk(tab) == filed
}

test "leaving a case in the middle of things leaves nothing behind" {
  tab = open_tab("/?case=10")
  add(tab, "Re Turnip", "Re Millennium")
  tab.click("Re Millennium")
  tab.click("Docket")
  tab.click(css(".peg", showing: "Bowler"))
  expect stamps(tab) == "Fallen Stands Fallen Stands Stands"
  expect tab.count(css("[aria-pressed=true]")) == 0 and not tab.is_visible(role(:dialog))
}
