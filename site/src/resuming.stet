// Taking up a half-played case again. Only its filings are kept, and never its board or its count,
// so whatever was kept has to get past the clerk a second time.
import ./appeals { Appeal, Hearing }
import ./board { Board }
import ./course { Course }
import ./petition { Petition }
import ./record { replay }
import ./verdicts { is_judged, order_is_ignored }

// The hearing that these filings lead to. It's a fresh one if any of them is refused, or if they
// leave the case won.
pub fn resume(board: Board, petition: Petition, filings: [Appeal]) -> Hearing {
  require petition.requests.all(request => 0 <= request.ruling < board.size)
  claim result.original == board and result.petition == petition

  // All of the filings count, or none does.
  claim result.appeals == filings or result.appeals.is_empty()

  // The board is the one that the counted filings give under the rules.
  claim any course: Course { course.leads(board, result.appeals, result.board, petition) }

  // Reopening a case never wins it.
  claim result.appeals.is_empty() or not petition.is_granted_on(result.board)

  // No work is lost: filings that the rules allow, and that don't win, are all taken up.
  // Said of every Course, this could be proved only by assuming that `judge` returns.
  claim every boards: List<Board> {
    if Course { boards }.follows(filings, petition)
        and boards[0].is_like(board)
        and is_judged(boards[filings.size])
        and not petition.is_granted_on(boards[filings.size]) {
      result.appeals == filings
    }
  }

  fresh = Hearing(board, petition)
  prove Course { boards: [board] }.leads(board, fresh.appeals, fresh.board, petition)
  :heard(hearing) = replay(board, petition, filings) else return fresh
  is_won = hearing.is_won()
  prove every other: Board {
    if other.is_like(hearing.board) and is_judged(other) { petition.is_granted_on(other) == is_won }
  } by {
    order_is_ignored(other, hearing.board)
  }

  if is_won { fresh } else { hearing }
}
