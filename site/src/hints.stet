// The clerk's hints, which come in two strengths.
import ./appeals { Appeal, Hearing, is_a_win }
import ./cases { Case }
import ./search { shortest_win }

// `rulings` are the ones that the words name, which the chart picks out.
pub data Hint { words: Text, rulings: List<Int> = [] }

// An appeal that leads from here to a win at par, or none if it's too late for that.
pub fn next_step(case: Case, hearing: Hearing) -> Appeal? {
  spec to_spare = Int(case.par()) - hearing.appeals.size

  // In the middle of play, the step begins a win that stays within par.
  claim if hearing.appeals.size > 0 and result is some(step) {
    any win: List<Appeal> {
      0 < win.size <= to_spare and win[0] == step and is_a_win(win, hearing.board, hearing.petition)
    }
  }

  // The clerk gives up only when no game from here could win within par.
  claim if hearing.appeals.size > 0 and result is none and not hearing.is_won() {
    every rival: Hearing {
      if rival.has_won_from(hearing.board, hearing.petition) { rival.appeals.size > to_spare }
    }
  }

  // The search would be at its slowest here, and the answer is already known.
  if hearing.appeals.is_empty() { return case.model_answer.first() }
  left = try Size.of(Int(case.par()) - hearing.appeals.size)
  (try shortest_win(hearing, left)).first()
}

pub fn hint_for(case: Case, hearing: Hearing, is_blunt: Bool) -> Hint {
  appeal = next_step(case, hearing) else return Hint {
    words: "It can't be won at par from here. I should undo something, if I were you.",
  }

  (from, to) = (appeal.challenge.from, appeal.challenge.to)
  if not is_blunt {
    return Hint {
      words: "{case.name_of(to)} could do with a new challenger. Ask again, and I'll be blunt.",
      rulings: [to],
    }
  }

  instead = appeal.instead_of.map(former => " instead of {case.name_of(former)}") else ""
  Hint {
    words: "Have {case.name_of(from)} challenge {case.name_of(to)}{instead}. We never spoke.",
    rulings: [from, to],
  }
}
