import random
import test_tabs { css, open_blank_tab, open_tab, wait }
import ./circuit { circuit_case }
import ./docket { written_cases }
import ./helpers { add, after_filing, after_picks, clerk, feathers, filings, picked_out, redirect }
import ./record { withdraw }
import ./remarks
import ./search { open_appeals }

fn words_of_hint(case: Case, hearing: Hearing, is_blunt: Bool) -> Text {
  remarks.on_hint(case, hearing, hint_for(case, hearing, is_blunt))
}

test "the clerk hints gently, and then bluntly" with test_tabs {
  tab = open_tab("/?case=2")
  tab.click("Hint")
  expect clerk(tab).starts_with("Re Neck Tax could do with a new challenger.")
  expect tab.texts(css(".hinted .name")) == ["Re Neck Tax"]
  tab.click("Hint")
  expect clerk(tab)
    == "Have Re Anatomy challenge Re Neck Tax instead of Beak v. Board. We never spoke."
  expect tab.texts(css(".hinted .name")) == ["Re Neck Tax", "Re Anatomy"]
  redirect(tab, "Re Anatomy", "Beak v. Board", "Re Neck Tax")
  expect tab.count(css(".hinted")) == 0
}

test "a hint builds on the player's own first move" with test_tabs {
  tab = open_tab("/?case=4")
  tab.click("Hint")
  add(tab, "Goose v. Hatter", "Re Lodgings")
  tab.click("Hint")
  expect clerk(tab).starts_with("Re Haste could do with a new challenger.")
}

test "the clerk says when par is out of reach, and has hints until it's made" with test_tabs {
  tab = open_tab("/")
  add(tab, "Re Jack Frost", "Re Poultry")
  tab.click("Hint")
  expect clerk(tab).starts_with("Par needs 1 withdrawal. As things stand, 1 more filing would win.")
  add(tab, "Re Jack Frost", "Re Drizzle")
  wait(6s)
  expect feathers(tab) == "2 of 3 feathers"
  tab.click("Back to the chart")
  tab.click("Hint")
  expect clerk(tab) == "Par needs 1 withdrawal. Ask again, and I'll be blunt."
  expect tab.is_visible("Opinion")
  tab.click("Hint")
  expect clerk(tab) == "Withdraw filing 1: Re Jack Frost challenges Re Poultry. We never spoke."
  tab.click("Withdraw filing 1")
  expect tab.is_disabled("Hint")
  wait(6s)
  expect feathers(tab) == "3 of 3 feathers"
  tab.click("Back to the chart")
  tab.press("h")
  expect not tab.is_visible("Hint") and clerk(tab).starts_with("Withdrawn:")
  tab.click("Docket")
  expect tab.texts(css(".won small")) == ["Par 1, your best 1"]
}

test "the hints lead back past a good filing, and then on to a win at par" with test_tabs {
  tab = open_tab("/?case=5")
  add(tab, "Re Watering", "Re Tassels")
  add(tab, "Re Bouquet", "Re Begonias")
  tab.click("Hint")
  expect clerk(tab)
    == "Par needs 1 withdrawal. As things stand, 2 more filings would win. Ask again, and I'll be blunt."
  expect tab.count(css(".hinted, .arrow.faded")) == 0
  tab.click("Hint")
  expect clerk(tab) == "Withdraw filing 1: Re Watering challenges Re Tassels. We never spoke."
  expect tab.texts(css(".hinted .number")) == ["1."]
  expect picked_out(tab) == ["Re Watering → Re Tassels"]
  tab.click("Withdraw filing 1")
  expect tab.count(css(".hinted")) == 0
  for _ in 0..2 { tab.click("Hint") }
  expect clerk(tab) == "Have Goose v. Hatter challenge Re Runoff. We never spoke."
  add(tab, "Goose v. Hatter", "Re Runoff")
  wait(6s)
  expect filings(tab) == "2" and feathers(tab) == "3 of 3 feathers"
}

test "the clerk counts only withdrawals that are allowed in their turn" with test_tabs {
  tab = open_tab("/?case=6")
  add(tab, "Re Soundings", "Re Cargo")
  redirect(tab, "Re Soundings", "Re Cargo", "Re Splash")
  redirect(tab, "Re Soundings", "Re Wading", "Re Cargo")

  // This is refused, and leaves the focus on an entry that the hint won't name.
  tab.press_in("Withdraw filing 2", "enter")
  tab.press("h")
  expect clerk(tab)
    .starts_with("Par needs 3 withdrawals. As things stand, 1 more filing would win.")
  tab.press("h")
  expect clerk(tab)
    == "Withdraw filing 3: Re Soundings challenges Re Cargo instead of Re Wading. We never spoke."
  expect picked_out(tab) == ["Re Soundings → Re Cargo"]
  tab.hover("Withdraw filing 1")
  expect picked_out(tab).is_empty()
}

test "the clerk doesn't mention a win that's more than two filings away" {
  case = written_cases[9]
  appeals = [Appeal.redirect(5, 3, 4), Appeal.redirect(5, 4, 3), case.model_answer[0]]
  hearing = after_filing(case.open_hearing(), appeals)
  expect shortest_win(hearing, 3)?.size == 3
  expect words_of_hint(case, hearing, is_blunt: false)
    == "Par needs 2 withdrawals. Ask again, and I'll be blunt."
}

test "with more than eight filings, the clerk just advises Start over" with test_tabs {
  tab = open_tab("/?case=4")
  add(tab, "Re Fees", "Re Bedtime")
  for _ in 0..4 {
    redirect(tab, "Re Fees", "Re Bedtime", "Re Pillows")
    redirect(tab, "Re Fees", "Re Pillows", "Re Bedtime")
  }

  expect filings(tab) == "9"
  for _ in 0..2 {
    tab.click("Hint")
    expect clerk(tab) == "This record is past untangling. I should press Start over, if I were you."
  }

  tab.click("Undo")
  tab.click("Hint")
  expect clerk(tab).starts_with("Par needs 8 withdrawals.")
  tab.click("Hint")
  expect clerk(tab).starts_with("Withdraw filing 8:")
}

test "on a phone, the entry that a hint names is brought into sight" with test_tabs {
  tab = open_tab("/?case=5")
  tab.resize(320, 568)
  add(tab, "Re Watering", "Re Tassels")
  for _ in 0..2 { tab.click("Hint") }
  wait(1s)
  entry = tab.bounding_box(css(".record .hinted"))
  expect entry.y >= 0.0 and entry.y + entry.height <= tab.bounding_box(css(".desk")).y
}

// Reads the appeal back from the words of a blunt hint, as a player would.
fn appeal_in(hint: Str, case: Case, hearing: Hearing) -> Appeal? {
  open_appeals(hearing).first_where(appeal => {
    (from, to) = (case.name_of(appeal.challenge.from), case.name_of(appeal.challenge.to))
    instead = appeal.instead_of.map(former => " instead of {case.name_of(former)}") else ""
    hint == "Have {from} challenge {to}{instead}. We never spoke."
  })
}

test "whatever the first appeal, the clerk's words lead to a win at par or say that it's too late" {
  set_time_limit(120s)
  var led_to_a_win = 0, too_late = 0
  for case in written_cases[3..9] + [circuit_case(2), circuit_case(7)] {
    for at, first in open_appeals(case.open_hearing()) {
      var hearing = after_picks(case.open_hearing(), [u16(at)])
      if words_of_hint(case, hearing, is_blunt: false).starts_with("Par needs 1 withdrawal.") {
        expect not case.model_answer.has(first)
        too_late += 1
        continue
      }

      for _ in 1..case.par() {
        appeal = appeal_in(words_of_hint(case, hearing, is_blunt: true), case, hearing)
          else panic("the hint names no appeal that's in order")
        gentle = words_of_hint(case, hearing, is_blunt: false)
        expect gentle.starts_with("{case.name_of(appeal.challenge.to)} could do with")
        hearing.file(appeal)
      }

      expect hearing.is_won()
      led_to_a_win += 1
    }
  }

  expect led_to_a_win > 20 and too_late > 20
}

// Does as a blunt hint says, going only by its words.
fn obey(case: Case, edit hearing: Hearing) {
  hint = words_of_hint(case, hearing, is_blunt: true)
  if hint.contains("Start over") {
    hearing = case.open_hearing()
  } else if hint.strip_prefix("Withdraw filing ") is some(rest) {
    number = rest.cut(':').0.to_int() else panic("the hint gives no number")
    :heard(left) = withdraw(hearing, number - 1) else panic("the withdrawal was refused")
    hearing = left
  } else {
    hearing.file(appeal_in(hint, case, hearing) else panic("the hint names no open appeal"))
  }
}

test "from any position, doing as the blunt hints say ends in a win at par" {
  set_time_limit(120s)
  case = (written_cases + [circuit_case(2), circuit_case(7)])[each(0..12)]
  var rng = random.new(case.board.challenges.size)
  for count in 0..=10 {
    var hearing = case.open_hearing()
    while hearing.appeals.size < count {
      choices = if rng.chance(0.3) { copy case.model_answer } else { open_appeals(hearing) }
      hearing.file(rng.choice(choices) else break) catch _ { continue }
    }

    for _ in 0..hearing.appeals.size + case.par() {
      if has_hint(case, hearing) { obey(case, edit hearing) }
    }

    expect hearing.is_won() and hearing.appeals.size == case.par()
  }
}
