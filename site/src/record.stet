// The record is the list of filings in force. A hearing is only ever made from such a list by
// getting each filing past the clerk in turn.
import ./appeals { Appeal, Hearing, is_in_order }
import ./board { Board, Challenge }
import ./course { Course, Proceedings }
import ./petition { Petition }

// The rules allow each filing before this position, and not the one that's at it.
spec fn is_first_refused(at: Int, filings: [Appeal], from: Board, petition: Petition) -> Bool {
  0 <= at < filings.size and any course: Course {
    course.boards.size == at + 1
      and course.leads(from, filings[..at], course.boards[at], petition)
      and not is_in_order(filings[at], course.boards[at], petition)
  }
}

// A refusal has the position of the first filing that's out of order.
pub type Outcome = heard(Hearing) | refused(Int)

// Makes these filings in order, from the opening board.
pub fn replay(board: Board, petition: Petition, filings: [Appeal]) -> Outcome {
  require petition.requests.all(request => 0 <= request.ruling < board.size)
  claim if result is :heard(heard) {
    heard.original == board and heard.petition == petition and heard.appeals == filings
  }

  claim if result is :heard(heard) {
    any course: Course { course.leads(board, filings, heard.board, petition) }
  }

  claim if result is :refused(at) { is_first_refused(at, filings, board, petition) }

  // Filings that the rules allow are never refused, and can lead to only one board.
  claim every course: Course {
    if course.follows(filings, petition) and course.boards[0].is_like(board) {
      result is :heard(heard) and course.boards[filings.size].is_like(heard.board)
    }
  }

  var so_far = Proceedings(board, petition)
  for at, appeal in filings {
    invariant so_far.hearing.appeals == filings[..at]
    invariant every course: Course {
      if course.follows(filings, petition) and course.boards[0].is_like(board) {
        course.boards[at].is_like(so_far.hearing.board)
      }
    }

    so_far.file(appeal) catch _ { return :refused(at) }
  }

  :heard(so_far.hearing)
}

// The hearing as though the filing at this position had never been made. A refusal gives a position
// in the record as it stands, with that filing still in it.
pub fn withdraw(hearing: Hearing, at: Int) -> Outcome {
  require 0 <= at < hearing.appeals.size
  spec others = hearing.appeals[..at] + hearing.appeals[at + 1..]

  // All the other filings still count, and the board is the one that they give under the rules.
  claim if result is :heard(left) {
    left.original == hearing.original
      and left.petition == hearing.petition
      and left.appeals == others
  }

  claim if result is :heard(left) {
    any course: Course {
      course.leads(hearing.original, others, left.board, hearing.petition)
    }
  }

  // No withdrawal gives a sealed ruling a challenger, or rids it of one.
  claim if result is :heard(left) {
    every c: Challenge {
      if hearing.petition.seals(c.to) { left.board.has(c) == hearing.board.has(c) }
    }
  }

  // It's refused only if the rules don't allow the others, and then for the first that they don't.
  claim if result is :refused(later) {
    later > at and is_first_refused(later - 1, others, hearing.original, hearing.petition)
  }

  remaining = hearing.appeals[..at] + hearing.appeals[at + 1..]
  match replay(hearing.original, hearing.petition, remaining) {
    :heard(left) => :heard(left)
    :refused(place) if place >= at => :refused(place + 1)
    :refused(_) => panic("an earlier filing was accepted before")
  }
}

// The arrow that a filing put on the board, unless a later one has moved it. Another arrow may have
// taken its place since, but that's another filing's.
pub fn arrow_of(filings: [Appeal], at: Int) -> Challenge? {
  made = (try filings.get(at)).challenge
  if filings[at + 1..].any(later => later.given_up() == made) { none } else { made }
}
