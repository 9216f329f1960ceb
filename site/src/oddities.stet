// The words that circuit cases are made from.

pub const moods: List<Text> = [
  "Regrettable", "Damp", "Unseemly", "Protracted", "Ruffled", "Notorious", "Lopsided", "Feathered",
  "Needless", "Soggy",
]

// Each is a petitioner and a story.
pub const petitioners: List<(Text, Text)> = [
  (
    "Gertrude, again",
    "Gertrude has found another hat. She no longer remembers life outside the courtroom.",
  ),
  (
    "the Bishop",
    "The Bishop has been bitten, and will accept nothing less than these exact verdicts.",
  ),
  (
    "a duck, anonymously",
    "The petitioner has no personal interest in the matter, and is certainly not jealous.",
  ),
  (
    "the entire Post Office",
    "Both employees have signed. They would like to use the lane by the pond again.",
  ),
  (
    "a visiting professor",
    "The professor has already published these verdicts, and needs them to come true.",
  ),
  (
    "the Treasury",
    "The nation's reserves have been wagered on the following outcome, at eleven to two.",
  ),
]

// Each is a ruling's name and its holding.
pub const holdings: List<(Text, Text)> = [
  ("Re Tuesdays", "Nothing decided on a Tuesday counts."),
  ("Re Calendars", "It was not really Tuesday."),
  ("Re Naps", "The judge was only resting his eyes."),
  ("Re Snoring", "Snoring is a form of dissent."),
  ("Re Swans", "A swan is a goose with money."),
  ("Re Buckets", "Anything is a hat if you are brave."),
  ("Re Ownership", "It is the hat that owns the goose."),
  ("Re Ink", "The last ruling was written in gravy."),
  ("Re Gravy", "Gravy is binding."),
  ("Re Latin", "We only pretended to know Latin."),
  ("Re Wigs", "A wig is a hat that lies."),
  ("Re Wind", "Hats belong to the wind."),
  ("Re Juries", "Twelve geese are not a jury."),
  ("Re Hissing", "Hissing is protected speech."),
  ("Re Migration", "The law does not apply in the air."),
  ("Re Bread", "Bread is not a bribe."),
  ("Re Crusts", "Crusts are a bribe."),
  ("Re Footnotes", "See footnote. There is no footnote."),
  ("Re Gavels", "That was not a gavel but a leek."),
  ("Re Borders", "The court was abroad by six inches."),
  ("Re Echoes", "A ruling said twice is repealed."),
  ("Re Puddles", "A puddle is a pond in good faith."),
  ("Re Lunch", "We were hungry when we said that."),
  ("Re Precedent", "Precedent is without precedent."),
  ("Re Knees", "A goose must disclose its knees."),
  ("Re Shade", "The shade of a hat is public land."),
  ("Re Spelling", "The statute clearly says ‘ham’."),
  ("Re Dibs", "Dibs has the force of law."),
  ("Re Fog", "Nothing that happens in fog is legal."),
  ("Re Finality", "This ruling is final, probably."),
]
