import test_tabs { css, open_tab, wait }
import ./circuit { circuit_case }
import ./docket { written_cases }
import ./helpers { add, after_appeals, clerk, redirect }
import ./search { open_appeals }

test "following the hints wins every case at par" {
  for case in written_cases {
    var hearing = case.open_hearing()
    for _ in 0..case.par() { hearing.file(next_step(case, hearing) else panic("no hint")) }
    expect hearing.is_won()
  }
}

test "the clerk hints gently, and then bluntly" with test_tabs {
  tab = open_tab("/?case=2")
  tab.click("Hint")
  expect clerk(tab).starts_with("Re Neck Tax could do with a new challenger.")
  expect tab.texts(css(".hinted .name")) == ["Re Neck Tax"]
  tab.click("Hint")
  expect clerk(tab)
    == "Have Re Anatomy challenge Re Neck Tax instead of Beak v. Board. We never spoke."
  expect tab.texts(css(".hinted .name")) == ["Re Neck Tax", "Re Anatomy"]
  redirect(tab, "Re Anatomy", "Beak v. Board", "Re Neck Tax")
  expect tab.count(css(".hinted")) == 0
}

test "a hint builds on the player's own first move" with test_tabs {
  tab = open_tab("/?case=4")
  tab.click("Hint")
  add(tab, "Goose v. Hatter", "Re Lodgings")
  tab.click("Hint")
  expect clerk(tab).starts_with("Re Haste could do with a new challenger.")
}

test "the clerk says when par is out of reach, and has no hint after a win" with test_tabs {
  tab = open_tab("/")
  add(tab, "Re Jack Frost", "Re Poultry")
  tab.click("Hint")
  expect clerk(tab).starts_with("It can't be won at par from here.")
  add(tab, "Re Jack Frost", "Re Drizzle")
  expect tab.is_disabled("Hint")
}

// Reads the appeal back from the words of a blunt hint, as a player would.
fn appeal_in(hint: Hint, case: Case, hearing: Hearing) -> Appeal? {
  open_appeals(hearing).first_where(appeal => {
    (from, to) = (case.name_of(appeal.challenge.from), case.name_of(appeal.challenge.to))
    instead = appeal.instead_of.map(former => " instead of {case.name_of(former)}") else ""
    hint.words == "Have {from} challenge {to}{instead}. We never spoke."
  })
}

test "whatever the first appeal, the clerk's words lead to a win at par or say that it's too late" {
  set_time_limit(120s)
  var led_to_a_win = 0, too_late = 0
  for case in written_cases[3..9] + [circuit_case(2), circuit_case(7)] {
    for at, first in open_appeals(case.open_hearing()) {
      var hearing = after_appeals(case.open_hearing(), [u16(at)])
      if hint_for(case, hearing, is_blunt: false).words.starts_with("It can't be won at par") {
        expect not case.model_answer.has(first)
        too_late += 1
        continue
      }

      for _ in 1..case.par() {
        appeal = appeal_in(hint_for(case, hearing, is_blunt: true), case, hearing)
          else panic("the hint names no appeal that's in order")
        gentle = hint_for(case, hearing, is_blunt: false)
        expect gentle.words.starts_with("{case.name_of(appeal.challenge.to)} could do with")
        hearing.file(appeal)
      }

      expect hearing.is_won()
      led_to_a_win += 1
    }
  }

  expect led_to_a_win > 20 and too_late > 20
}
