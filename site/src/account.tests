import test_tabs { css, open_tab, wait }
import ./helpers {
  Few, account, add, after_filing, after_picks, board_from, clerk, entries, open_long_record,
  redirect,
}
import ./petition { Petition }

fn chain() -> Hearing {
  Hearing(Board.of(4, [(1, 0), (2, 1)]), Petition { requests: [] })
}

fn mentions_after(filings: [Appeal]) -> List<Mention> {
  account_of(after_filing(chain(), filings)).map(item => item.mention)
}

fn cited(from: Int, to: Int) -> Mention { :cited(Challenge { from, to }) }

test "each filing is measured from the board that the one before it left" {
  appeals = [Appeal.add(1, 2), Appeal.add(3, 2), Appeal.redirect(2, 1, 0)]
  items = account_of(after_filing(chain(), appeals))
  expect items.map(item => item.is_redirect) == [false, false, true]
  expect items.map(it => (it.effect.toppled, it.effect.revived, it.effect.cast_into_doubt))
    == [(0, 0, 3), (2, 1, 0), (0, 0, 0)]
  expect account_of(chain()).is_empty()
}

test "a challenge that was redirected away isn't cited, even if the player made it" {
  expect mentions_after([Appeal.add(3, 2), Appeal.redirect(3, 2, 1)]) == [:moved(3), cited(3, 1)]
}

test "a challenge that's back on the board is cited, even one that the case began with" {
  expect mentions_after([Appeal.redirect(2, 1, 0), Appeal.redirect(2, 0, 1)])
    == [:moved(2), cited(2, 1)]
  expect mentions_after([Appeal.add(3, 2), Appeal.redirect(3, 2, 1), Appeal.add(3, 2)])
    == [cited(3, 2), cited(3, 1), cited(3, 2)]
}

test "after any appeals, the account cites just the filed challenges that are on the board" (
  pairs: List<(Few, Few)>,
  picks: List<u16>,
) {
  opening = Hearing(board_from(pairs), Petition { requests: [] })
  hearing = after_picks(opening, picks[..min(picks.size, 6)])
  citations = account_of(hearing).filter_map(it => if it.mention is :cited(c) { c } else { none })
  expect citations == hearing.appeals.map(it => it.challenge).filter(c => hearing.board.has(c))
}

const frost_on_drizzle = "most humbly added that Re Jack Frost challenges Re Drizzle."
const frost_on_poultry = "most humbly added that Re Jack Frost challenges Re Poultry."

test "the account comes before the findings, and the keys pass over it" with test_tabs {
  tab = open_tab("/?case=1")
  add(tab, "Re Jack Frost", "Re Drizzle")
  wait(6s)
  expect account(tab) == ["Filing 1 {frost_on_drizzle} It toppled 2 and revived 2."]
  expect tab.count(css(".account + ol > li")) == 5
  tab.hover(css(".account p"))
  expect tab.count(css(".exhibit .faded")) == 0
  tab.press("right")
  expect tab.texts(css("article .chosen i")) == ["Re Jack Frost"]
  expect tab.texts(css(".exhibit .pin > div:not(.faded) .name")) == ["Re Jack Frost"]
}

test "a filing that changed no verdict has a line, until it's undone" with test_tabs {
  first = "Filing 1 {frost_on_drizzle} It toppled 2 and revived 2."
  tab = open_tab("/?case=1")
  add(tab, "Re Jack Frost", "Re Drizzle")
  wait(6s)
  tab.click("Back to the chart")
  add(tab, "Re Jack Frost", "Re Poultry")
  wait(6s)
  expect account(tab)
    == [first, "Filing 2 {frost_on_poultry} It changed no verdict, but was nicely typed."]
  expect tab.has_text(css(".counsel"), "Counsel needed 2 filings")
  tab.click("Back to the chart")
  tab.click("Undo")
  wait(6s)
  tab.click("Opinion")
  expect account(tab) == [first]
}

test "the same filings in another order have other figures" with test_tabs {
  tab = open_tab("/?case=1")
  add(tab, "Re Jack Frost", "Re Poultry")
  add(tab, "Re Jack Frost", "Re Drizzle")
  wait(6s)
  expect account(tab) == [
    "Filing 1 {frost_on_poultry} It toppled 1 and revived 1.",
    "Filing 2 {frost_on_drizzle} It toppled 1 and revived 1.",
  ]
}

test "a filing that topples, revives and casts into doubt has all three figures" with test_tabs {
  tab = open_tab("/?case=4")
  redirect(tab, "Re Pillows", "Re Bedtime", "Re Lodgings")
  expect clerk(tab)
    == "Filed: Re Pillows challenges Re Lodgings. 1 toppled, 1 revived, 3 cast into doubt."
  add(tab, "Goose v. Hatter", "Re Bedtime")
  add(tab, "Goose v. Hatter", "Re Haste")
  wait(6s)
  expect account(tab)[0]
    == "Filing 1 artfully redirected a challenge, so that Re Pillows challenges Re Lodgings. It toppled 1, revived 1 and cast 3 into doubt."
}

test "filings from before a reload have their lines, and a redirect is told as one" with test_tabs {
  tab = open_tab("/?case=8")
  add(tab, "Re Polly", "Re Disguises")
  redirect(tab, "Re Honk", "Re Polly", "Re Parrots")
  tab.reload()
  add(tab, "Re Polly", "Re Quills")
  wait(6s)
  expect account(tab) == [
    "Filing 1 most humbly added that Re Polly challenges Re Disguises. It cast 5 into doubt.",
    "Filing 2 artfully redirected a challenge, so that Re Honk challenges Re Parrots. It toppled 3 and revived 2.",
    "Filing 3 most humbly added that Re Polly challenges Re Quills. It toppled 2 and revived 3.",
  ]
}

test "a withdrawal changes the numbers and the figures of later filings" with test_tabs {
  tab = open_tab("/?case=5")
  add(tab, "Re Tassels", "Re Bouquet")
  add(tab, "Re Bouquet", "Re Begonias")
  expect clerk(tab).ends_with("No verdict changes.")
  add(tab, "Goose v. Hatter", "Re Runoff")
  expect clerk(tab).ends_with("No verdict changes.")
  tab.click("Withdraw filing 1")
  wait(6s)
  expect account(tab) == [
    "Filing 1 most humbly added that Re Bouquet challenges Re Begonias. It toppled 3 and revived 3.",
    "Filing 2 most humbly added that Goose v. Hatter challenges Re Runoff. It toppled 1 and revived 1.",
  ]
}

test "a redirect that was moved on again isn't cited, though the record has it" with test_tabs {
  tab = open_tab("/?case=2")
  redirect(tab, "Re Anatomy", "Beak v. Board", "Re Brims")
  redirect(tab, "Re Anatomy", "Re Brims", "Re Neck Tax")
  wait(6s)
  expect account(tab) == [
    "Filing 1 artfully redirected a challenge by Re Anatomy, since moved on and beneath our notice. It toppled 1 and revived 2.",
    "Filing 2 artfully redirected a challenge, so that Re Anatomy challenges Re Neck Tax. It toppled 1 and revived 1.",
  ]
  expect entries(tab)[0] == "1. Re Anatomy challenges Re Brims instead of Beak v. Board"
}

test "the account can be read in full on a phone 320 px wide" with test_tabs {
  set_time_limit(120s)
  tab = open_tab("/?case=4")
  tab.resize(320, 568)
  add(tab, "Goose v. Hatter", "Re Haste")
  add(tab, "Goose v. Hatter", "Re Lodgings")
  wait(6s)
  expect account(tab) == [
    "Filing 1 most humbly added that Goose v. Hatter challenges Re Haste. It toppled 1 and revived 1.",
    "Filing 2 most humbly added that Goose v. Hatter challenges Re Lodgings. It cast 7 into doubt.",
  ]
  for part in ["html", ".opinion", "article", ".account"] {
    expect not tab.overflows_horizontally(css(part))
  }

  // The wheel doesn't move by an exact distance, so this aims for the middle of the page.
  (page, lines) = (tab.bounding_box(css("article")), tab.bounding_box(css(".account")))
  tab.scroll_by(css("article"), 0.0, lines.y - page.y - (page.height - lines.height) / 2.0)
  wait(1s)
  for line in tab.bounding_boxes(css(".account p")) {
    expect 0.0 <= line.x and line.x + line.width <= 320.0
    expect page.y <= line.y and line.y + line.height <= page.y + page.height
  }
}

test "each of over a thousand filings has its line" with test_tabs {
  set_time_limit(120s)
  tab = open_long_record(1000)
  add(tab, "Goose v. Hatter", "Re Haste")
  add(tab, "Goose v. Hatter", "Re Lodgings")
  wait(6s)
  lines = account(tab)
  expect lines.size == 1002 and tab.has_text(css(".counsel"), "Counsel needed 1,002 filings")
  expect lines[1001]
    == "Filing 1002 most humbly added that Goose v. Hatter challenges Re Lodgings. It cast 7 into doubt."
}
