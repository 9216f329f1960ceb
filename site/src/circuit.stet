// Circuit cases, which are made up from a number. The same number always gives the same case.
//
// A proposal is a random chart, a few random appeals, and a petition for what those appeals bring
// about. It's kept only if the search finds no shorter way to win.
import random { Rng }
import ./appeals { Appeal, Hearing, is_a_win }
import ./board { Board, Challenge }
import ./cases { Case, Court, Hat, Ruling, eras, first_year, hat_ruling, years_in_era }
import ./course { Proceedings, can_be_replayed }
import ./oddities
import ./petition { Petition, Request }
import ./search { open_appeals, shortest_win }
import ./verdicts { is_judged, judge }

pub type CircuitNumber = Int where 1 <= it <= 99_999_999

// Odd numbers give the harder cases.
fn par_of(number: CircuitNumber) -> Size {
  if number % 2 == 0 { 2 } else { 3 }
}

pub fn circuit_case(number: CircuitNumber) -> Case {
  claim result.par() == if number % 2 == 0 { 2 } else { 3 }

  claim is_a_win(result.model_answer, result.board, result.petition)

  // No game of the case wins in fewer filings than par.
  claim every rival: Hearing {
    if rival.has_won_from(result.board, result.petition) { rival.appeals.size >= result.par() }
  }

  var rng = random.new(number)
  par = par_of(number)
  rulings = invent_rulings(edit rng, 5 + 2 * par)
  hat = Hat.all[rng.below(Hat.all.size)]
  (petitioner, story) = oddities.petitioners[rng.below(oddities.petitioners.size)]
  loop {
    board = invent_board(edit rng, rulings)
    (petition, model_answer) = propose(edit rng, board, par) else continue
    if shortest_win(Hearing(board, petition), par - 1) is none {
      title = "The {oddities.moods[rng.below(oddities.moods.size)]} Affair"
      return Case {
        title,
        hat,
        petitioner,
        story,
        advice: "",
        rulings,
        board,
        petition,
        model_answer,
      }
    }
  }
}

// They come in order of year, each in a place of its own on the chart.
fn invent_rulings(edit rng: Rng, count: Size) -> List<Ruling> {
  var places = List<(Int, Court)>()
  for era in 0..eras {
    for court in Court.all {
      if era != hat_ruling.era() or court != hat_ruling.court { places.push((era, court)) }
    }
  }

  rng.shuffle(edit places)
  var rulings: List<Ruling> = [hat_ruling]
  for at, (name, holding) in rng.sample(oddities.holdings, count - 1) {
    (era, court) = places[at]
    year = unused_year(edit rng, era, rulings)
    rulings.push(Ruling { name, year, court, holding })
  }

  rulings.sorted_by(ruling => ruling.year)
}

fn unused_year(edit rng: Rng, era: Int, rulings: [Ruling]) -> Int {
  loop {
    year = first_year + era * years_in_era + rng.below(years_in_era)
    if year > hat_ruling.year and rulings.all(ruling => ruling.year != year) { return year }
  }
}

// Each ruling overturns one or two of the nearest earlier ones, which keeps the arrows short.
fn invent_board(edit rng: Rng, rulings: [Ruling]) -> Board {
  var board = Board(rulings.size)
  for from in 1..rulings.size {
    earlier =
      List.filled_by(from, at => Int(at)).sorted_by(at => spread(rulings[at], rulings[from]))
    for _ in 0..(if rng.chance(0.3) { 2 } else { 1 }) {
      challenge = Challenge { from, to: earlier[rng.below(min(from, 3))] }
      if not board.has(challenge) { board.add(challenge) }
    }
  }

  board
}

// How far apart two rulings' cards are. Crossing the courts counts double, as it tangles the
// arrows.
fn spread(a: Ruling, b: Ruling) -> Int {
  (a.era() - b.era()).pow(2) + 2 * (Int(a.court) - Int(b.court)).pow(2)
}

fn propose(edit rng: Rng, board: Board, par: Size) -> (Petition, List<Appeal>)? {
  claim if result is some((petition, appeals)) {
    appeals.size == par and is_a_win(appeals, board, petition)
  }

  before = judge(board).verdicts

  // A sealed ruling with no challenger always stands, so there'd be no point in asking about it.
  others = List
    .filled_by(board.size, at => Int(at))
    .filter(at => at > 0 and not board.against(at).is_empty())
  sealed = [0] + rng.sample(others, par + 1).sorted()
  var so_far = Proceedings(board, petition_for(sealed, board))
  for _ in 0..par {
    so_far.file(try rng.choice(open_appeals(so_far.hearing))) catch _ { return none }
  }

  hearing = so_far.hearing
  petition = petition_for(sealed, hearing.board)
  proof can_be_replayed(hearing.appeals, so_far.course, board, petition)

  // A petition is dull if it's mostly met at the start, or if it asks for little but loops.
  unmet = petition.requests.count(request => not request.is_met(before))
  undecided = petition.requests.count(request => request.verdict == :undecided)
  if unmet < par or undecided > 2 { return none }
  (petition, hearing.appeals)
}

// Asks for the verdicts that these rulings have on this board.
fn petition_for(rulings: [Int], board: Board) -> Petition {
  claim every ruling: Int { result.seals(ruling) == rulings.has(ruling) }
  claim is_judged(board) and result.is_granted_on(board)

  verdicts = judge(board).verdicts
  Petition { requests: rulings.map(ruling => Request { ruling, verdict: verdicts[ruling] }) }
}
