// Which hint the clerk gives. remarks.stet has his words for it.
import ./appeals { Appeal, Hearing }
import ./cases { Case }
import ./par { next_step }
import ./retreat { way_back }
import ./search { shortest_win }

// With more filings than this, the clerk doesn't look for a way back.
const most_to_untangle = 8

// While par can be made, `challenge` is the gentle hint and `file` the blunt one. After that,
// they're `go_back` and `withdraw`. `filings_to_win` is none unless one or two more would win.
pub type Hint =
  | challenge(ruling: Int)
  | file(Appeal)
  | go_back(withdrawals: Int, filings_to_win: Size?)
  | withdraw(at: Int)
  | start_over

// The page picks out the cards that a hint names.
pub fn Hint.names(self, ruling: Int) -> Bool {
  match self {
    :challenge(target) => ruling == target
    :file(appeal) => ruling == appeal.challenge.from or ruling == appeal.challenge.to
    else => false
  }
}

// The position in the record of the filing that it names.
pub fn Hint.filing(self) -> Int? {
  if self is :withdraw(at) { at } else { none }
}

// There's a hint to give until the case is won at par.
pub fn has_hint(case: Case, hearing: Hearing) -> Bool {
  hearing.appeals.size > case.par() or not hearing.is_won()
}

pub fn hint_for(case: Case, hearing: Hearing, is_blunt: Bool) -> Hint {
  require has_hint(case, hearing)

  if next_step(case, hearing) is some(appeal) {
    return if is_blunt { :file(appeal) } else { :challenge(appeal.challenge.to) }
  }

  if hearing.appeals.size > most_to_untangle { return :start_over }
  retreat = way_back(case, hearing)
  if is_blunt { return :withdraw(retreat.first) }
  more = shortest_win(hearing, 2)?.size
  :go_back(retreat.withdrawals, if more == 0 { none } else { more })
}
