// How things on the board are put into words, whoever is speaking.
import ./appeals { Appeal }
import ./board { Challenge }
import ./cases { Case }
import ./verdicts { Verdict }

// As in "A, B and C".
pub fn list_in_words(take parts: List<Text>) -> Text {
  last = parts.pop() else return ""
  if parts.is_empty() { last } else { "{parts.join(", ")} and {last}" }
}

pub fn cite(case: Case, challenge: Challenge) -> Text {
  "{case.name_of(challenge.from)} challenges {case.name_of(challenge.to)}"
}

// A filing as the record has it.
pub fn entry(case: Case, appeal: Appeal) -> Text {
  cite(case, appeal.challenge) + instead_of(case, appeal.instead_of)
}

// What a redirect adds to a sentence about its challenge. It's empty if there's no former target.
pub fn instead_of(case: Case, former: Int?) -> Text {
  former.map(ruling => " instead of {case.name_of(ruling)}") else ""
}

// All that a ruling's card and its arrows show, for someone who can't see them.
pub fn describe(case: Case, ruling: Int, verdict: Verdict, against: [Challenge]) -> Text {
  details = case.rulings[ruling]
  challengers = if against.is_empty() {
    "none"
  } else {
    against.map(c => Text(case.name_of(c.from))).join(", ")
  }

  seal = case.petition.wanted_for(ruling).map(wanted => " Under seal, and {wanted.demand}.") else ""
  "{details.year}: {details.holding} {verdict.stamp}. Challengers: {challengers}.{seal}"
}
