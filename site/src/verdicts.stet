// Which rulings stand. There are just two tests, and they're applied until neither settles anything
// more. Logicians know the outcome as the grounded labelling of an argumentation framework.
import ./board { Board }

// `stamp` is what's stamped on a ruling, and `demand` is how a petition asks for that.
pub table Verdict | stamp: Str  | demand: Str {
  stands          | "Stands"    | "must stand"
  fallen          | "Fallen"    | "must fall"
  undecided       | "Undecided" | "must be undecided"
}

// A verdict for each ruling. `steps` says when each was reached, so that an opinion can give its
// reasons in order. The undecided rulings share the last step.
pub data Judgment { verdicts: List<Verdict>, steps: List<Int> }

// A ruling stands exactly when all its challengers have fallen, and has fallen exactly when one of
// them stands.
pub spec fn obeys_both_tests(board: Board, verdicts: [Verdict]) -> Bool {
  verdicts.size == board.size and every ruling in 0..board.size {
    (verdicts[ruling] == :stands) == (every c in board.challenges {
      if c.to == ruling { verdicts[c.from] == :fallen }
    })
      and (verdicts[ruling] == :fallen)
        == (any c in board.challenges { c.to == ruling and verdicts[c.from] == :stands })
  }
}

// Each settled verdict follows from verdicts that were reached before it, so none props itself up.
pub spec fn is_well_founded(board: Board, verdicts: [Verdict], steps: [Int]) -> Bool {
  verdicts.size == board.size
    and steps.size == board.size
    and (every c in board.challenges {
      if verdicts[c.to] == :stands { verdicts[c.from] == :fallen and steps[c.from] < steps[c.to] }
    })
    and (every ruling in 0..board.size {
      if verdicts[ruling] == :fallen {
        any c in board.challenges {
          c.to == ruling and verdicts[c.from] == :stands and steps[c.from] < steps[ruling]
        }
      }
    })
}

// Nothing is settled that the two tests leave open: any verdicts that obey them agree with these.
spec fn is_forced(board: Board, verdicts: [Verdict]) -> Bool {
  verdicts.size == board.size and every others: List<Verdict> {
    if obeys_both_tests(board, others) {
      every ruling in 0..board.size {
        verdicts[ruling] == :undecided or verdicts[ruling] == others[ruling]
      }
    }
  }
}

pub fn judge(board: Board) -> Judgment {
  claim obeys_both_tests(board, result.verdicts)
  claim is_well_founded(board, result.verdicts, result.steps)
  claim is_forced(board, result.verdicts)
  claim terminates
  claim never panics

  var verdicts = List.filled(board.size, Verdict.undecided)
  var steps = List<Int>.filled(board.size, board.size)
  var step = 0
  while next_to_settle(board, verdicts) is some((ruling, verdict)) {
    invariant is_well_founded(board, verdicts, steps) and is_forced(board, verdicts)
    invariant every r in 0..board.size { verdicts[r] == :undecided or steps[r] < step }
    invariant step + verdicts.count(v => v == :undecided) == board.size
    decreases board.size - step

    verdicts[ruling] = verdict
    steps[ruling] = step
    step += 1
  }

  Judgment { verdicts, steps }
}

// This is false only if judging would run out of memory, which the prover has to allow for.
pub spec fn is_judged(board: Board) -> Bool { judge(board) returns _ }

// The verdicts don't depend on the order in which the challenges were made.
pub proof fn order_is_ignored(a: Board, b: Board) {
  require a.is_like(b) and is_judged(a) and is_judged(b)
  claim judge(a).verdicts == judge(b).verdicts

  prove every c in a.challenges { b.has(c) }
  prove every c in b.challenges { a.has(c) }
  prove obeys_both_tests(a, judge(b).verdicts) and obeys_both_tests(b, judge(a).verdicts)
}

// The first undecided ruling that one of the tests now settles, with its verdict.
fn next_to_settle(board: Board, verdicts: [Verdict]) -> (Int, Verdict)? {
  require verdicts.size == board.size

  for ruling, so_far in verdicts {
    if so_far != :undecided { continue }
    verdict = apply_tests(board, verdicts, ruling)
    if verdict != :undecided { return (ruling, verdict) }
  }

  none
}

fn apply_tests(board: Board, verdicts: [Verdict], ruling: Int) -> Verdict {
  require verdicts.size == board.size

  if board.challenges.all(c => c.to != ruling or verdicts[c.from] == :fallen) { return :stands }
  if board.challenges.any(c => c.to == ruling and verdicts[c.from] == :stands) { return :fallen }
  :undecided
}
