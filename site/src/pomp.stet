// The Chief Justice's turns of phrase. None of them names a challenge, so they can't cite one that
// isn't there. `turn` picks among them, so that neighboring paragraphs differ.
import ./cases { Case }
import ./effects { Effect }
import ./honors { feathers_for }
import ./reasoning { Finding }
import ./verdicts { Verdict }
import ./wording { list_in_words }

fn pick(phrases: [Str], turn: Int) -> Text { phrases[turn % phrases.size] }

pub fn preamble(case: Case, turn: Int) -> Text {
  flourish = pick(
    [
      "Seldom has a graver question been put to a finer mind.",
      "We have read every page of the record, or had it described to us.",
      "Empires have crumbled over less, though none comes to mind.",
      "Lesser courts would tremble. We have merely had a second lunch.",
    ],
    turn,
  )
  "We are asked to pronounce upon a {case.hat.noun}, and by no less a party than {case.petitioner}. {flourish}"
}

table deed(is_redirect: Bool) -> Str {
  false => "most humbly added"
  true  => "artfully redirected"
}

pub fn before_citing(is_redirect: Bool) -> Text {
  "{deed(is_redirect)} {if is_redirect { "a challenge, so that" } else { "that" }}"
}

pub fn on_moved(is_redirect: Bool, challenger: Str) -> Text {
  "{deed(is_redirect)} a challenge by {challenger}, since moved on and beneath our notice"
}

pub fn on_effect(effect: Effect) -> Text {
  var feats = List<Text>()
  if effect.toppled > 0 { feats.push("toppled {effect.toppled}") }
  if effect.revived > 0 { feats.push("revived {effect.revived}") }
  if effect.cast_into_doubt > 0 { feats.push("cast {effect.cast_into_doubt} into doubt") }
  if feats.is_empty() { return "It changed no verdict, but was nicely typed." }
  "It {list_in_words(feats)}."
}

pub fn opening(turn: Int, is_first: Bool) -> Text {
  if is_first { return "We begin, as all civilized peoples must, with" }
  pick(
    [
      "We turn, with a heavy wig, to",
      "Every schoolchild knows",
      "The Court now bends its gaze upon",
      "Nor have we forgotten, though we have tried,",
      "We come, as night follows luncheon, to",
      "It would be vulgar not to mention",
      "There looms before us",
    ],
    turn,
  )
}

// What the Court makes of the grounds, which have just been cited.
pub fn inference(finding: Finding, turn: Int) -> Text {
  match (finding.verdict, finding.grounds.size) {
    (:stands, 0) => pick(
      [
        "We have looked under the bench, and find no challenge to it.",
        "Not one challenge lies against it, and we admire the silence.",
        "It is unchallenged, much like ourselves.",
      ],
      turn,
    )
    (:stands, 1) => pick(
      [
        "But that challenger has fallen, and one cannot overturn things from the floor.",
        "That challenger has fallen, however, and we step over it.",
        "But that challenger has fallen. Ex nihilo, nihil honk.",
      ],
      turn,
    )
    (:stands, _) => "But every one of those challengers has fallen, and they make an untidy heap."
    (:fallen, _) => pick(
      [
        "That challenger stands, and the rest is gravity.",
        "As that challenger stands, we can only remove our wig and look away.",
        "That challenger stands. Res ipsa honkitur.",
        "Since that challenger stands, no flowers are requested.",
      ],
      turn,
    )
    (:undecided, 1) => pick(
      [
        "No challenger stands, yet not all have fallen. The Court has had to lie down.",
        "We cannot say until that is settled, and that will never be settled.",
        "We have followed this reasoning for some days, and keep passing the same tree.",
      ],
      turn,
    )
    (:undecided, _) => "None of those challengers stands, yet not all have fallen. The Court has sent out for more tea."
  }
}

pub table conclusion(verdict: Verdict) -> Str {
  :stands    => "It stands."
  :fallen    => "It falls."
  :undecided => "It is undecided."
}

pub fn order(case: Case, hat_verdict: Verdict) -> Text {
  match hat_verdict {
    :stands => "The {case.hat.noun} shall be placed upon the goose, by a bailiff in thick gloves."
    :fallen => "The {case.hat.noun} shall be kept from the goose, by whoever is bravest."
    :undecided => "The {case.hat.noun} shall be hung just above the goose, on a string, forever."
  }
}

pub fn on_counsel(filings: Size, par: Size) -> Text {
  took = "Counsel needed {filings.with_noun("filing", "filings")}"
  match feathers_for(filings, par) {
    3 => "{took}. It could not have been done in fewer, and the Court is very nearly moved."
    2 => "{took}, where {par} would have done. The Court noticed, and will go on noticing."
    else => "{took}, where {par} would have done. A small forest has written to complain."
  }
}

pub fn dissent(turn: Int) -> Text {
  pick(
    [
      "I was not shown the hat.",
      "I agree with every word, but not in that order.",
      "The goose is looking at me, and I should like that recorded.",
      "I had understood this to be a case about a moose.",
      "Nobody ever asks whether a duck may own a hat.",
      "I dissent from my previous dissent, which therefore falls.",
      "My colleague has quoted Latin that does not exist.",
    ],
    turn,
  )
}
