// What the clerk of the court says.
import ./appeals { Appeal, Hearing, Objection }
import ./board { Board, Challenge }
import ./cases { Case }
import ./effects { effect_between }
import ./explaining { Explanation }
import ./grip { Grip }
import ./hints { Hint }
import ./wording { cite, entry, instead_of, list_in_words }

// A hearing that opens with filings on its record is one that was left half played.
pub fn on_opening(case: Case, filings: Size) -> Text {
  if filings > 0 {
    return "The hearing is resumed, with {filings.with_noun("filing", "filings")} on the record. Nobody has moved."
  }

  if not case.advice.is_empty() { return case.advice }
  "The court is in session. It can be done in {case.par().with_noun("filing", "filings")}."
}

pub fn on_holding(case: Case, grip: Grip) -> Text {
  match grip {
    :ruling(ruling) => "Which ruling shall {case.name_of(ruling)} challenge?"
    :challenge(held) =>
      "Which ruling shall {case.name_of(held.from)} challenge{instead_of(case, held.to)}?"
  }
}

pub fn on_objection(case: Case, objection: Objection) -> Text {
  match objection {
    :challenges_itself =>
      "A ruling may not challenge itself. It has been tried, and there was a smell."
    :already_made => "That challenge has already been made. The court heard you the first time."
    :sealed(ruling) if case.board.against(ruling).is_empty() =>
      "{case.name_of(ruling)} is under seal. Nothing challenges it, and nothing ever shall."
    :sealed(ruling) =>
      "{case.name_of(ruling)} is under seal. Go after the rulings that challenge it."
    :not_on_board => "I can find no such thing in the records."
  }
}

pub fn on_filing(case: Case, appeal: Appeal, before: Board, after: Board) -> Text {
  "Filed: {cite(case, appeal.challenge)}. {consequences(before, after)}."
}

pub fn on_withdrawal(case: Case, appeal: Appeal, before: Board, after: Board) -> Text {
  "Withdrawn: {cite(case, appeal.challenge)}. {consequences(before, after)}."
}

pub fn on_refused_withdrawal(at: Int, later: Int) -> Text {
  "Filing {at + 1} can't be withdrawn, because filing {later + 1} would then be refused."
}

// Undo restores a filing if the step was a withdrawal, and Redo then strikes it.
pub fn on_step(before: Hearing, after: Hearing) -> Text {
  if after.appeals.size < before.appeals.size {
    "Struck from the record. The court saw nothing."
  } else {
    "Restored to the record. Do make up your mind."
  }
}

fn consequences(before: Board, after: Board) -> Text {
  effect = effect_between(before, after)
  effects = [
    (effect.toppled, "toppled"),
    (effect.revived, "revived"),
    (effect.cast_into_doubt, "cast into doubt"),
  ].filter_map(((count, word)) => if count > 0 { "{count} {word}" } else { none })

  if effects.is_empty() { "No verdict changes" } else { effects.join(", ") }
}

pub fn on_hint(case: Case, hearing: Hearing, hint: Hint) -> Text {
  match hint {
    :challenge(ruling) =>
      "{case.name_of(ruling)} could do with a new challenger. Ask again, and I'll be blunt."
    :file(appeal) => {
      (from, to) = (case.name_of(appeal.challenge.from), case.name_of(appeal.challenge.to))
      "Have {from} challenge {to}{instead_of(case, appeal.instead_of)}. We never spoke."
    }
    :go_back(withdrawals, filings_to_win) => {
      back = "Par needs {withdrawals.with_noun("withdrawal", "withdrawals")}."
      onward = if filings_to_win is some(count) {
        " As things stand, {count.with_noun("more filing", "more filings")} would win."
      } else {
        ""
      }

      "{back}{onward} Ask again, and I'll be blunt."
    }
    :withdraw(at) => "Withdraw filing {at + 1}: {entry(case, hearing.appeals[at])}. We never spoke."
    :start_over => "This record is past untangling. I should press Start over, if I were you."
  }
}

pub const on_asking =
  "Press any card, and I'll tell you why. Nothing can be filed until you stop asking."

pub fn on_explaining(case: Case, why: Explanation) -> Text {
  (name, challengers) = (case.name_of(why.ruling), list_challengers(case, why.grounds))
  match (why.verdict, why.grounds.size) {
    (:stands, 0) => "{name} stands, with no challenger."
    (:stands, 1) => "{name} stands, because {challengers} has fallen."
    (:stands, _) => "{name} stands, because {challengers} have fallen."
    (:fallen, 1) => "{name} has fallen, because {challengers} stands."
    (:fallen, _) => "{name} has fallen, because {challengers} stand."
    (:undecided, count) =>
      "{name} is undecided, because {challengers} {if count == 1 { "is" } else { "are" }}. "
        + "The doubt comes from the loop of {list_challengers(case, why.ring)}."
  }
}

// The rulings that make these challenges.
fn list_challengers(case: Case, challenges: [Challenge]) -> Text {
  list_in_words(challenges.map(c => Text(case.name_of(c.from))))
}
