// A case is one puzzle: some rulings, the challenges between them, and a petition.
import ./appeals { Appeal, Hearing }
import ./board { Board }
import ./petition { Petition, Request }
import ./verdicts { Verdict }

pub const first_year = 1901
pub const years_in_era = 20
pub const eras = 5

pub type Year = Int where first_year <= it < first_year + eras * years_in_era

pub table Court | title: Str {
  high          | "High Perch"
  middle        | "Middle Bench"
  low           | "Low Pond"
}

pub table Hat | noun: Str {
  bowler      | "bowler"
  bonnet      | "bonnet"
  top_hat     | "top hat"
  nightcap    | "nightcap"
  fez         | "fez"
  boater      | "boater"
  party_hat   | "party hat"
  tricorn     | "tricorn"
  toque       | "chef's hat"
  crown       | "crown"
}

pub data Ruling { name: Text, year: Year, court: Court, holding: Text }

pub fn Ruling.era(self) -> Int { (@year - first_year) / years_in_era }

// Every case begins with the ruling that started it all, so it's always at position 0.
pub const hat_ruling = Ruling {
  name: "Goose v. Hatter",
  year: 1903,
  court: :middle,
  holding: "A goose may own a hat.",
}

// `advice` teaches a rule in the early cases. `model_answer` is one of the shortest ways to win.
pub data Case {
  title: Text,
  hat: Hat,
  petitioner: Text,
  story: Text,
  advice: Text,
  rulings: List<Ruling>,
  board: Board,
  petition: Petition,
  model_answer: List<Appeal>,
}

pub fn Case.par(self) -> Size { @model_answer.size }

pub fn Case.open_hearing(self) -> Hearing { Hearing(@board, @petition) }

pub fn Case.name_of(self, ruling: Int) -> Str { @rulings[ruling].name }

// A ruling as it's written in the law reports: its year, its court, its name, what it holds, and
// the years of the rulings that it overturns.
pub type Report = (Year, Court, Text, Text, List<Int>)

// A case as it's written by hand, where each ruling goes by its year. `old_appeals` were left on
// the board by earlier litigants, and are the only challenges that can point forward in time.
pub data Draft {
  title: Text,
  hat: Hat,
  petitioner: Text,
  story: Text,
  advice: Text = "",
  reports: List<Report>,
  old_appeals: List<(Int, Int)> = [],
  wanted: List<(Int, Verdict)>,
  model_answer: List<Appeal>,
}

pub fn Draft.to_case(self) -> Case {
  var rulings: List<Ruling> = [hat_ruling], years = List<(Int, Int)>()
  for (year, court, name, holding, overturned) in @reports {
    rulings.push(Ruling { name, year, court, holding })
    for earlier in overturned { years.push((year, earlier)) }
  }

  pairs = (years + @old_appeals).map(((from, to)) => (place(rulings, from), place(rulings, to)))
  requests = @wanted.map(((year, verdict)) => Request { ruling: place(rulings, year), verdict })
  Case {
    title: @title,
    hat: @hat,
    petitioner: @petitioner,
    story: @story,
    advice: @advice,
    board: Board.of(rulings.size, pairs),
    petition: Petition { requests },
    model_answer: @model_answer.map(appeal => by_place(rulings, appeal)),
    rulings,
  }
}

fn by_place(rulings: [Ruling], by_year: Appeal) -> Appeal {
  added = Appeal.add(place(rulings, by_year.challenge.from), place(rulings, by_year.challenge.to))
  Appeal { ..added, instead_of: by_year.instead_of.map(year => place(rulings, year)) }
}

fn place(rulings: [Ruling], year: Int) -> Int {
  rulings.find_where(ruling => ruling.year == year) else panic("no ruling has this year")
}
