// The clerk's hints, which come in two strengths.
import ./appeals { Appeal, Hearing, is_a_win }
import ./cases { Case }
import ./remarks
import ./retreat { way_back }
import ./search { shortest_win }

// With more filings than this, the clerk doesn't look for a way back.
const most_to_untangle = 8

// The page picks out what the words name: some `rulings`, or the `filing` at a position in the
// record.
pub data Hint { words: Text, rulings: List<Int> = [], filing: Int? = none }

// There's a hint to give until the case is won at par.
pub fn has_hint(case: Case, hearing: Hearing) -> Bool {
  hearing.appeals.size > case.par() or not hearing.is_won()
}

// An appeal that leads from here to a win at par, or none if it's too late for that.
pub fn next_step(case: Case, hearing: Hearing) -> Appeal? {
  spec to_spare = Int(case.par()) - hearing.appeals.size

  // In the middle of play, the step begins a win that stays within par.
  claim if hearing.appeals.size > 0 and result is some(step) {
    any win: List<Appeal> {
      0 < win.size <= to_spare and win[0] == step and is_a_win(win, hearing.board, hearing.petition)
    }
  }

  // The clerk gives up only when no game from here could win within par.
  claim if hearing.appeals.size > 0 and result is none and not hearing.is_won() {
    every rival: Hearing {
      if rival.has_won_from(hearing.board, hearing.petition) { rival.appeals.size > to_spare }
    }
  }

  // The search would be at its slowest here, and the answer is already known.
  if hearing.appeals.is_empty() { return case.model_answer.first() }
  left = try Size.of(Int(case.par()) - hearing.appeals.size)
  (try shortest_win(hearing, left)).first()
}

pub fn hint_for(case: Case, hearing: Hearing, is_blunt: Bool) -> Hint {
  require has_hint(case, hearing)

  appeal = next_step(case, hearing) else return hint_back(case, hearing, is_blunt)
  (from, to) = (appeal.challenge.from, appeal.challenge.to)
  if not is_blunt {
    return Hint {
      words: "{case.name_of(to)} could do with a new challenger. Ask again, and I'll be blunt.",
      rulings: [to],
    }
  }

  instead = appeal.instead_of.map(former => " instead of {case.name_of(former)}") else ""
  Hint {
    words: "Have {case.name_of(from)} challenge {case.name_of(to)}{instead}. We never spoke.",
    rulings: [from, to],
  }
}

fn hint_back(case: Case, hearing: Hearing, is_blunt: Bool) -> Hint {
  if hearing.appeals.size > most_to_untangle {
    return Hint {
      words: "This record is past untangling. I should press Start over, if I were you.",
    }
  }

  retreat = way_back(case, hearing)
  if is_blunt {
    entry = remarks.entry(case, hearing.appeals[retreat.first])
    return Hint {
      words: "Withdraw filing {retreat.first + 1}: {entry}. We never spoke.",
      filing: retreat.first,
    }
  }

  back = "Par needs {retreat.withdrawals.with_noun("withdrawal", "withdrawals")}."
  onward = if shortest_win(hearing, 2) is some(win) and not win.is_empty() {
    " As things stand, {win.size.with_noun("more filing", "more filings")} would win."
  } else {
    ""
  }

  Hint { words: "{back}{onward} Ask again, and I'll be blunt." }
}
