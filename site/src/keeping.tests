import test_tabs { BrowserTab, css, open_blank_tab, open_tab, role, wait }
import ./circuit { circuit_case }
import ./docket { written_cases }
import ./helpers {
  add, clerk, filings, has_arrow, open_from_docket, open_long_record, play_model_answer,
  press_appeal, redirect, stamps, stamps_now,
}

with test_tabs

const nightcap_key = "overruled-again/filings/nightcap"
const nightcap_opening = "Stands Fallen Fallen Stands Stands Fallen Stands"

fn verdict_on(tab: BrowserTab, ruling: Str) -> Text {
  at = tab.texts(css("main .name")).find(ruling) else panic("no card has this name")
  tab.texts(css("main .stamp"))[at]
}

// The docket is left open.
fn cases_in_progress(tab: BrowserTab) -> List<Text> {
  tab.click("Docket")
  tab.texts(css(".peg:has(.in-progress) b"))
}

test "a reload resumes a case already settled, unless it was left won" {
  tab = open_tab("/?case=4")
  expect stamps_now(tab) == nightcap_opening and not clerk(tab).contains("resumed")
  add(tab, "Re Fees", "Re Haste")
  tab.reload()
  expect filings(tab) == "1" and has_arrow(tab, "Re Fees", "Re Haste")
  expect verdict_on(tab, "Re Fees") == "Undecided" and verdict_on(tab, "Re Haste") == "Undecided"
  expect clerk(tab).starts_with("The hearing is resumed, with 1 filing on the record.")
  for _ in 0..8 {
    wait(300ms)
    expect tab.count(css(".struck, .spark")) == 0
  }

  add(tab, "Inn v. Guest", "Re Lodgings")
  wait(6s)
  expect filings(tab) == "2" and tab.name_of(css(".granted .feathers")) == "3 of 3 feathers"
  tab.reload()
  expect filings(tab) == "0" and stamps_now(tab) == nightcap_opening
  expect tab.count(css(".arrow")) == 5 and not clerk(tab).contains("resumed")
  expect cases_in_progress(tab).is_empty()
  expect tab.texts(css(".won small")) == ["Par 2, your best 2"]
}

test "Back resumes a case, and Undo takes its filings back one at a time" {
  tab = open_tab("/?case=8")
  opening = stamps_now(tab)
  add(tab, "Re Polly", "Re Quills")
  redirect(tab, "Re Honk", "Re Polly", "Re Parrots")
  left = stamps(tab)
  open_from_docket(tab, "Bowler")
  expect filings(tab) == "0" and tab.is_disabled("Undo")
  expect cases_in_progress(tab) == ["8. The Plundered Tricorn"]
  expect tab.texts(css(".in-progress")) == ["In progress"]
  tab.click("Close")
  tab.back()
  expect filings(tab) == "2" and stamps_now(tab) == left and left != opening
  expect clerk(tab).starts_with("The hearing is resumed, with 2 filings")
  tab.click("Undo")
  expect has_arrow(tab, "Re Honk", "Re Polly") and not has_arrow(tab, "Re Honk", "Re Parrots")
  tab.reload()
  expect filings(tab) == "1" and tab.is_disabled("Redo")
  tab.click("Undo")
  expect stamps(tab) == opening and not has_arrow(tab, "Re Polly", "Re Quills")
  expect filings(tab) == "0" and tab.is_disabled("Undo")
}

test "starting over drops the kept filings, and undoing that keeps them again" {
  tab = open_tab("/?case=5")
  add(tab, "Re Bouquet", "Re Begonias")
  tab.click("Start over")
  tab.reload()
  expect filings(tab) == "0" and tab.stored_keys(:local).is_empty()
  add(tab, "Re Bouquet", "Re Begonias")
  tab.click("Start over")
  tab.click("Undo")
  tab.reload()
  expect filings(tab) == "1"
  expect verdict_on(tab, "Goose v. Hatter") == "Stands"
    and verdict_on(tab, "Re Watering") == "Fallen"
}

test "once a resumed hearing is started over, the clerk speaks as he does of a fresh one" {
  tab = open_tab("/?case=6")
  add(tab, "Re Soundings", "Re Cargo")
  tab.reload()
  tab.click("Start over")
  expect clerk(tab) == "The court is in session. It can be done in 2 filings."
}

test "a circuit case is kept under its own number" {
  case = circuit_case(4)
  tab = open_tab("/?circuit=4")
  press_appeal(tab, case, case.model_answer[0])
  for address in ["/?case=4", "/?circuit=2"] {
    tab.visit(address)
    expect filings(tab) == "0"
  }

  tab.visit("/?circuit=4")
  press_appeal(tab, case, case.model_answer[1])
  wait(6s)
  expect filings(tab) == "2" and tab.is_visible("Petition granted")
}

test "filings are kept in the form that later visits will look for" {
  tab = open_tab("/?case=8")
  add(tab, "Re Polly", "Re Quills")
  redirect(tab, "Re Honk", "Re Polly", "Re Parrots")
  expect tab.stored(:local, "overruled-again/filings/tricorn")
    == `{"filings":[{"challenge":{"from":5,"to":7}},{"challenge":{"from":6,"to":3},"instead_of":5}]}`
}

test "an open docket follows another tab's play, and a won case can be in progress too" {
  (watcher, player) = (open_tab("/?case=2"), open_tab("/?case=1"))
  play_model_answer(player, written_cases[0])
  expect cases_in_progress(watcher).is_empty()
  player.reload()
  add(player, "Re Jack Frost", "Re Poultry")
  wait(1s)
  expect watcher.count(css(".won .in-progress")) == 1
  player.click("Undo")
  wait(1s)
  expect watcher.count(css(".in-progress")) == 0
}

test "kept filings that are damaged or refused give a fresh case, and cost nothing else" {
  set_time_limit(120s)
  damaged = each(
    // Goose v. Hatter is sealed, and so is Re Fees.
    `{"filings":[{"challenge":{"from":2,"to":0}}]}`,
    `{"filings":[{"challenge":{"from":4,"to":3},"instead_of":2}]}`,
    // There are seven rulings.
    `{"filings":[{"challenge":{"from":2,"to":7}}]}`,
    `{"filings":[{"challenge":{"from":-9223372036854775808,"to":4}}]}`,
    `{"filings":[{"challenge":{"from":2,"to":4},"instead_of":99999999999999999999}]}`,
    // The first filing is a good one.
    `{"filings":[{"challenge":{"from":2,"to":4}},{"challenge":{"from":2,"to":4}}]}`,
    `{"filings":[{"challenge":{"from":2,"to":4}},{"challenge":{"from":5}}]}`,
    `{"filings":[{"challenge":{"from":6,"to":4},"instead_0f":5}]}`,
    `{"filings":[{"challenge":{"from":2,"to":4}}`,
    "honk",
    "",
    // These win, so the page can't have kept them.
    `{"filings":[{"challenge":{"from":2,"to":4}},{"challenge":{"from":5,"to":6}}]}`,
  )
  tab = open_tab("/?case=1")
  play_model_answer(tab, written_cases[0])
  tab.visit("/?case=5")
  add(tab, "Re Bouquet", "Re Begonias")
  tab.visit("/?case=4")
  add(tab, "Re Fees", "Re Haste")
  expect tab.stored(:local, nightcap_key) == `{"filings":[{"challenge":{"from":2,"to":4}}]}`
  tab.store(:local, nightcap_key, damaged)
  tab.reload()
  expect filings(tab) == "0" and stamps_now(tab) == nightcap_opening
  expect tab.is_disabled("Undo") and not clerk(tab).contains("resumed")
  expect cases_in_progress(tab) == ["5. The Fez, or Flowerpot"]
  expect tab.texts(css(".won b")) == ["1. The Matter of the Bowler"]
  tab.click("Close")
  add(tab, "Re Fees", "Re Haste")
  tab.reload()
  expect filings(tab) == "1"
}

test "wins that an earlier version saved are untouched by filings" {
  wins = `{"fewest_filings":{"bowler":1,"nightcap":3,"circuit 2":2}}`
  tab = open_blank_tab()
  tab.store(:local, "overruled-again", wins)
  tab.visit("/?case=4")
  add(tab, "Re Fees", "Re Haste")
  tab.reload()
  tab.click("Start over")
  expect tab.stored(:local, "overruled-again") == wins
}

test "play goes on quietly while storage is full, and is kept again once there's room" {
  tab = open_tab("/?case=8")
  add(tab, "Re Polly", "Re Quills")
  tab.set_storage_full(true)
  add(tab, "Re Polly", "Re Disguises")
  expect filings(tab) == "2" and clerk(tab).starts_with("Filed: Re Polly challenges Re Disguises.")
  expect not tab.is_visible(role(:alert))
  expect filings(open_tab("/?case=8")) == "1"
  tab.set_storage_full(false)
  add(tab, "Re Finders", "Re Polly")
  tab.reload()
  expect filings(tab) == "3"
}

test "tabs on different cases each keep their filings, and neither changes the other's chart" {
  (first, second) = (open_tab("/?case=4"), open_tab("/?case=5"))
  add(first, "Re Fees", "Re Haste")
  add(second, "Re Bouquet", "Re Begonias")
  first.reload()
  second.reload()
  expect filings(first) == "1" and filings(second) == "1"
  before = first.screen()
  open_from_docket(second, "Nightcap")
  second.click("Start over")
  wait(6s)
  expect first.screen() == before and has_arrow(first, "Re Fees", "Re Haste")
  first.reload()
  expect filings(first) == "0"
}

test "of two tabs on one case, the later change is kept, whatever the other does short of one" {
  (first, second) = (open_tab("/?case=4"), open_tab("/?case=4"))
  add(first, "Re Fees", "Re Haste")
  add(second, "Re Lodgings", "Re Bedtime")
  add(first, "Re Haste", "Goose v. Hatter")
  first.press("ctrl+shift+z")
  first.click("Hint")
  wait(6s)
  expect has_arrow(first, "Re Fees", "Re Haste")
  open_from_docket(first, "Bowler")
  first.back()
  expect filings(first) == "1" and has_arrow(first, "Re Lodgings", "Re Bedtime")
  expect not has_arrow(first, "Re Fees", "Re Haste")
}

test "Undo reaches the opening board from over a thousand kept filings" {
  set_time_limit(120s)
  tab = open_long_record(1002)
  expect filings(tab) == "1002"
  tab.focus("Undo")
  for _ in 0..1002 { tab.press("enter") }
  expect filings(tab) == "0" and tab.is_disabled("Undo")
}
