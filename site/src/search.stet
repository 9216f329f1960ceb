// Looks for the fewest appeals that get a petition granted.
//
// Appeals can be filed in any order, and it never pays to redirect a challenge that you've just
// made. So it's enough to try each combination of the appeals that are in order at the start.
import ./appeals { Appeal, Hearing, is_a_win, is_after, is_in_order, objection_to }
import ./board { Board, Challenge }
import ./petition { Petition }
import ./verdicts { Judgment, Verdict, is_judged, is_well_founded, judge }

part proofs/search

// A set of rulings, with a bit for each. The search judges so many boards that lists are too slow.
type Rulings = u16

// Returns a shortest list of further appeals that wins, or none if it would take more than `limit`.
pub fn shortest_win(hearing: Hearing, limit: Size) -> List<Appeal>? {
  require hearing.board.size <= 16
  claim if result is some(win) {
    win.size <= limit and is_a_win(win, hearing.board, hearing.petition)
  }

  // No game from here that wins within the limit is missed, or is shorter than the one found.
  claim every rival: Hearing {
    if rival.has_won_from(hearing.board, hearing.petition) and rival.appeals.size <= limit {
      result is some(win) and win.size <= rival.appeals.size
    }
  }

  var challengers = challengers_on(hearing.board)
  choices = open_appeals(hearing)
  prove every rival: Hearing {
    if rival.has_won_from(hearing.board, hearing.petition) {
      can_reach(challengers, choices, rival.board)
        and 0 <= distance(challengers, rival.board) <= rival.appeals.size
    }
  } by {
    rival_is_reachable(rival, challengers, choices)
  }

  for count in 0..=limit {
    invariant mirrors(challengers, hearing.board)
    invariant every rival: Hearing {
      if rival.has_won_from(hearing.board, hearing.petition) {
        distance(challengers, rival.board) >= count
      }
    }

    if win_with(count, choices, hearing.petition, edit challengers) is some(win) { return win }
  }

  none
}

fn challengers_on(board: Board) -> List<Rulings> {
  require board.size <= 16
  claim mirrors(result, board)

  var challengers = List<Rulings>.filled(board.size, 0)
  for c in board.challenges { challengers[c.to] |= only(c.from) }
  challengers
}

// Every appeal that the clerk would accept now.
pub fn open_appeals(hearing: Hearing) -> List<Appeal> {
  claim every appeal: Appeal {
    result.has(appeal) == is_in_order(appeal, hearing.board, hearing.petition)
  }

  board = hearing.board
  var appeals = List<Appeal>()
  for to in 0..board.size {
    for from in 0..board.size {
      invariant every done in 0..from { appeals.has(Appeal.add(done, to)) }

      appeals.push(Appeal.add(from, to))
    }

    for at, c in board.challenges {
      invariant lists_all_before(to, appeals, board)
      invariant every from in 0..board.size { appeals.has(Appeal.add(from, to)) }
      invariant every done in board.challenges[..at] {
        appeals.has(Appeal.redirect(done.from, done.to, to))
      }

      appeals.push(Appeal.redirect(c.from, c.to, to))
    }
  }

  appeals.filter(appeal => objection_to(appeal, board, hearing.petition) is none)
}

// Tries each way to pick `count` of the choices, and leaves `challengers` as it found them.
fn win_with(
  count: Size,
  choices: [Appeal],
  petition: Petition,
  edit challengers: List<Rulings>,
) -> List<Appeal>? {
  proved require petition.is_about(challengers.size)
  proved require every appeal in choices { is_allowed(appeal, challengers.size, petition) }
  claim challengers == old challengers
  claim if result is some(win) {
    win.size == count and wins_from(win, old challengers, petition)
  }

  claim every goal: Board {
    if is_in_reach(count, choices, old challengers, petition, goal) { result is not none }
  }

  if count == 0 {
    prove every goal: Board {
      if is_in_reach(0, choices, challengers, petition, goal) { mirrors(challengers, goal) }
    } by {
      has_arrived(challengers, choices, goal)
    }

    return if is_granted(petition, challengers) { List<Appeal>() } else { none }
  }

  for at, appeal in choices {
    invariant challengers == old challengers
    invariant every goal: Board {
      if is_in_reach(count, choices, challengers, petition, goal) {
        can_reach(challengers, choices[at..], goal)
      }
    }

    if not still_applies(appeal, challengers) { continue }
    toggle(appeal, edit challengers)
    spec changed = challengers
    prove every goal: Board {
      if is_in_reach(count, choices, old challengers, petition, goal)
          and helps(appeal, old challengers, goal) {
        is_in_reach(count - 1, choices[at + 1..], changed, petition, goal)
      }
    } by {
      takes_first(old challengers, choices[at..], changed, goal)
    }

    rest = win_with(count - 1, choices[at + 1..], petition, edit challengers)
    toggle(appeal, edit challengers)
    proof same_bits(challengers, old challengers)
    if rest is some(others) {
      proof wins_after(appeal, others, challengers, changed, petition)
      return [appeal] + others
    }
  }

  prove every goal: Board { not is_in_reach(count, choices, challengers, petition, goal) } by {
    if is_in_reach(count, choices, challengers, petition, goal) {
      needs_a_choice(challengers, choices[choices.size..], goal)
    }
  }

  none
}

// An earlier choice may have made the same challenge, or moved the one that this would move.
fn still_applies(appeal: Appeal, challengers: [Rulings]) -> Bool {
  proved require is_within(appeal, challengers.size)
  claim result == applies(appeal, challengers)

  from = only(appeal.challenge.from)

  if appeal.instead_of is some(former) and challengers[former] & from == 0 { return false }
  challengers[appeal.challenge.to] & from == 0
}

// Makes an appeal's change, or takes it back if it has been made.
fn toggle(appeal: Appeal, edit challengers: List<Rulings>) {
  proved require is_within(appeal, challengers.size)
  claim is_toggled(old challengers, appeal, challengers)

  from = only(appeal.challenge.from)
  challengers[appeal.challenge.to] ^= from
  if appeal.instead_of is some(former) { challengers[former] ^= from }
}

fn is_granted(petition: Petition, challengers: [Rulings]) -> Bool {
  require challengers.size <= 16
  proved require petition.is_about(challengers.size)

  // This quick judge agrees with the real one.
  claim every board: Board {
    if mirrors(challengers, board) and is_judged(board) { result == petition.is_granted_on(board) }
  }

  var standing: Rulings = 0, fallen: Rulings = 0
  loop {
    invariant is_never_wrong(challengers, standing, fallen)

    settled = standing | fallen
    spec stood = standing
    spec fell = fallen
    for ruling, against in challengers {
      invariant stood & ~standing == 0 and fell & ~fallen == 0
      invariant if standing == stood and fallen == fell {
        is_closed(challengers[..ruling], stood, fell)
      }

      proof tests_are_right(challengers, standing, fallen, ruling)
      if against & ~fallen == 0 { standing |= only(ruling) }
      proof tests_are_right(challengers, standing, fallen, ruling)
      if against & standing != 0 { fallen |= only(ruling) }
    }

    if standing | fallen == settled {
      prove every board: Board {
        if mirrors(challengers, board) and is_judged(board) {
          is_all_of(judge(board).verdicts, standing, fallen)
        }
      } by {
        is_consistent(judge(board).verdicts, standing, fallen)
        misses_nothing(challengers, board, standing, fallen)
      }

      break
    }
  }

  petition.requests.all(request => match request.verdict {
    :stands => standing & only(request.ruling) != 0
    :fallen => fallen & only(request.ruling) != 0
    :undecided => (standing | fallen) & only(request.ruling) == 0
  })
}

fn only(ruling: Int) -> Rulings { u16(1) << ruling }
