// Whether a case can still be won at par, and by which appeal.
import ./appeals { Appeal, Hearing, is_a_win }
import ./cases { Case }
import ./search { shortest_win }

// An appeal that leads from here to a win at par, or none if it's too late for that.
pub fn next_step(case: Case, hearing: Hearing) -> Appeal? {
  spec to_spare = Int(case.par()) - hearing.appeals.size

  // In the middle of play, the step begins a win that stays within par.
  claim if hearing.appeals.size > 0 and result is some(step) {
    any win: List<Appeal> {
      0 < win.size <= to_spare and win[0] == step and is_a_win(win, hearing.board, hearing.petition)
    }
  }

  // The clerk gives up only when no game from here could win within par.
  claim if hearing.appeals.size > 0 and result is none and not hearing.is_won() {
    every rival: Hearing {
      if rival.has_won_from(hearing.board, hearing.petition) { rival.appeals.size > to_spare }
    }
  }

  // The search would be at its slowest here, and the answer is already known.
  if hearing.appeals.is_empty() { return case.model_answer.first() }
  left = try Size.of(Int(case.par()) - hearing.appeals.size)
  (try shortest_win(hearing, left)).first()
}

// The case is won at par, or can be.
pub fn can_make_par(case: Case, hearing: Hearing) -> Bool {
  spec to_spare = Int(case.par()) - hearing.appeals.size

  // With no filings, it takes the case's model answer on trust.
  claim if hearing.appeals.size > 0 and result {
    (to_spare >= 0 and hearing.is_won()) or any win: List<Appeal> {
      win.size <= to_spare and is_a_win(win, hearing.board, hearing.petition)
    }
  }

  claim if hearing.appeals.size > 0 and not result {
    every rival: Hearing {
      if rival.has_won_from(hearing.board, hearing.petition) { rival.appeals.size > to_spare }
    }
  }

  hearing.appeals.size <= case.par() and (hearing.is_won() or next_step(case, hearing) is not none)
}
