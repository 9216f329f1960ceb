import test_tabs { BrowserTab, css, open_tab, role, wait }
import ./circuit { circuit_case }
import ./docket { written_cases }
import ./helpers {
  add, clerk, filings, has_arrow, open_from_docket, play_model_answer, press_appeal, redirect,
  stamps, stamps_now,
}

with test_tabs

const nightcap_opening = "Stands Fallen Fallen Stands Stands Fallen Stands"

fn verdict_on(tab: BrowserTab, ruling: Str) -> Text {
  at = tab.texts(css("main .name")).find(ruling) else panic("no card has this name")
  tab.texts(css("main .stamp"))[at]
}

// The docket is left open.
fn cases_in_progress(tab: BrowserTab) -> List<Text> {
  tab.click("Docket")
  tab.texts(css(".peg:has(.in-progress) b"))
}

test "a reload resumes a case already settled, unless it was left won" {
  tab = open_tab("/?case=4")
  expect stamps_now(tab) == nightcap_opening and not clerk(tab).contains("resumed")
  add(tab, "Re Fees", "Re Haste")
  tab.reload()
  expect filings(tab) == "1" and has_arrow(tab, "Re Fees", "Re Haste")
  expect verdict_on(tab, "Re Fees") == "Undecided" and verdict_on(tab, "Re Haste") == "Undecided"
  expect clerk(tab).starts_with("The hearing is resumed, with 1 filing on the record.")
  for _ in 0..8 {
    wait(300ms)
    expect tab.count(css(".struck, .spark")) == 0
  }

  add(tab, "Inn v. Guest", "Re Lodgings")
  wait(6s)
  expect filings(tab) == "2" and tab.name_of(css(".granted .feathers")) == "3 of 3 feathers"
  tab.reload()
  expect filings(tab) == "0" and stamps_now(tab) == nightcap_opening
  expect tab.count(css(".arrow")) == 5 and not clerk(tab).contains("resumed")
  expect cases_in_progress(tab).is_empty()
  expect tab.texts(css(".won small")) == ["Par 2, your best 2"]
}

test "Back resumes a case, and Undo takes its filings back one at a time" {
  tab = open_tab("/?case=8")
  opening = stamps_now(tab)
  add(tab, "Re Polly", "Re Quills")
  redirect(tab, "Re Honk", "Re Polly", "Re Parrots")
  left = stamps(tab)
  open_from_docket(tab, "Bowler")
  expect filings(tab) == "0" and tab.is_disabled("Undo")
  expect cases_in_progress(tab) == ["8. The Plundered Tricorn"]
  expect tab.texts(css(".in-progress")) == ["In progress"]
  tab.click("Close")
  tab.back()
  expect filings(tab) == "2" and stamps_now(tab) == left and left != opening
  expect clerk(tab).starts_with("The hearing is resumed, with 2 filings")
  tab.click("Undo")
  expect has_arrow(tab, "Re Honk", "Re Polly") and not has_arrow(tab, "Re Honk", "Re Parrots")
  tab.reload()
  expect filings(tab) == "1" and tab.is_disabled("Redo")
  tab.click("Undo")
  expect stamps(tab) == opening and not has_arrow(tab, "Re Polly", "Re Quills")
  expect filings(tab) == "0" and tab.is_disabled("Undo")
}

test "starting over drops the kept filings, and undoing that keeps them again" {
  tab = open_tab("/?case=5")
  add(tab, "Re Bouquet", "Re Begonias")
  tab.click("Start over")
  tab.reload()
  expect filings(tab) == "0" and tab.stored_keys(:local).is_empty()
  add(tab, "Re Bouquet", "Re Begonias")
  tab.click("Start over")
  tab.click("Undo")
  tab.reload()
  expect filings(tab) == "1"
  expect verdict_on(tab, "Goose v. Hatter") == "Stands"
    and verdict_on(tab, "Re Watering") == "Fallen"
}

test "a circuit case is kept under its own number" {
  case = circuit_case(4)
  tab = open_tab("/?circuit=4")
  press_appeal(tab, case, case.model_answer[0])
  for address in ["/?case=4", "/?circuit=2"] {
    tab.visit(address)
    expect filings(tab) == "0"
  }

  tab.visit("/?circuit=4")
  press_appeal(tab, case, case.model_answer[1])
  wait(6s)
  expect filings(tab) == "2" and tab.is_visible("Petition granted")
}

test "filings are kept in the form that later visits will look for" {
  tab = open_tab("/?case=8")
  add(tab, "Re Polly", "Re Quills")
  redirect(tab, "Re Honk", "Re Polly", "Re Parrots")
  expect tab.stored(:local, "overruled-again/filings/tricorn")
    == `{"filings":[{"challenge":{"from":5,"to":7}},{"challenge":{"from":6,"to":3},"instead_of":5}]}`
}

test "an open docket follows another tab's play, and a won case can be in progress too" {
  (watcher, player) = (open_tab("/?case=2"), open_tab("/?case=1"))
  play_model_answer(player, written_cases[0])
  expect cases_in_progress(watcher).is_empty()
  player.reload()
  add(player, "Re Jack Frost", "Re Poultry")
  wait(1s)
  expect watcher.count(css(".won .in-progress")) == 1
  player.click("Undo")
  wait(1s)
  expect watcher.count(css(".in-progress")) == 0
}
