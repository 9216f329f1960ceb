// Making filings in order, from an opening board, and the boards that they pass through on the way.
import ./appeals { Appeal, Hearing, is_a_win, is_after, is_in_order }
import ./board { Board }
import ./petition { Petition }
import ./verdicts { is_judged, order_is_ignored }

// The boards that some appeals pass through, from the opening one to the last.
pub spec data Course { boards: List<Board> }

// Each appeal is in order on one of the boards, and leads to the next.
pub spec fn Course.follows(self, appeals: [Appeal], petition: Petition) -> Bool {
  @boards.size == appeals.size + 1 and every at, appeal in appeals {
    is_in_order(appeal, @boards[at], petition) and is_after(@boards[at], appeal, @boards[at + 1])
  }
}

pub spec fn Course.leads(
  self,
  from: Board,
  appeals: [Appeal],
  to: Board,
  petition: Petition,
) -> Bool {
  @follows(appeals, petition) and @boards[0] == from and @boards[appeals.size] == to
}

// A hearing that remembers its course, so that a loop which files through it needs no invariant to
// say that it keeps to the rules. Only proofs can read the course, so it costs nothing.
pub type Proceedings { pub readonly hearing: Hearing, pub readonly course: ProofOnly<Course> }
  claim @course.leads(@hearing.original, @hearing.appeals, @hearing.board, @hearing.petition)

pub fn Proceedings.new(board: Board, petition: Petition) -> Proceedings {
  require petition.requests.all(request => 0 <= request.ruling < board.size)

  Proceedings { hearing: Hearing(board, petition), course: proof_only(Course { boards: [board] }) }
}

// Files an appeal, or fails with the clerk's Objection.
pub fn Proceedings.file(edit self, appeal: Appeal) {
  @hearing.file(appeal)
  @course = proof_only(Course { boards: @course.boards + [@hearing.board] })
}

// Appeals that ended with the petition granted can be filed again, with the same result.
pub proof fn can_be_replayed(appeals: [Appeal], course: Course, start: Board, petition: Petition) {
  require course.follows(appeals, petition) and start.is_like(course.boards[0])
  require is_judged(course.boards[appeals.size])
  require petition.is_granted_on(course.boards[appeals.size])
  claim is_a_win(appeals, start, petition)
  decreases appeals.size

  if appeals.size == 0 {
    if is_judged(start) { order_is_ignored(start, course.boards[0]) }
  } else {
    prove every next: Board {
      if is_after(start, appeals[0], next) { is_a_win(appeals[1..], next, petition) }
    } by {
      can_be_replayed(appeals[1..], Course { boards: course.boards[1..] }, next, petition)
    }
  }
}
