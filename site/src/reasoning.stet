// The reasoning of the court's written opinion. Its prose adds the pomp, and gets every citation
// from here.
import ./appeals { Hearing }
import ./board { Board, Challenge }
import ./verdicts { Judgment, Verdict, is_well_founded, judge, obeys_both_tests }

// A verdict on one ruling, and the challenges that are cited for it.
pub data Finding { ruling: Int, verdict: Verdict, grounds: List<Challenge> }

// `allowed` has the challenges that the player made. One that was redirected away is gone from the
// board, so it isn't mentioned anywhere.
pub data Reasoning { allowed: List<Challenge>, findings: List<Finding> }

// The finding gives the true verdict, and its grounds are a good reason for that.
spec fn is_sound(finding: Finding, board: Board, verdicts: [Verdict]) -> Bool {
  Finding { ruling, verdict, grounds } = finding
  verdicts.get(ruling) == verdict and (every c in grounds { c.to == ruling }) and match verdict {
    :stands => (every c in board.challenges { c.to != ruling or grounds.has(c) })
      and (every c in grounds { verdicts.get(c.from) == :fallen })
    :fallen => grounds.size == 1 and verdicts.get(grounds[0].from) == :stands
    :undecided => grounds.size > 0 and (every c in grounds { verdicts.get(c.from) == :undecided })
  }
}

pub fn reason(hearing: Hearing) -> Reasoning {
  // The opinion cites only challenges that really exist on the board.
  claim every c in result.allowed { hearing.board.has(c) and not hearing.original.has(c) }
  claim every finding in result.findings {
    every c in finding.grounds { hearing.board.has(c) }
  }

  claim every finding in result.findings {
    is_sound(finding, hearing.board, judge(hearing.board).verdicts)
  }

  // Nor can it get by with saying nothing: it has a finding on each ruling in the petition.
  claim every request in hearing.petition.requests {
    if 0 <= request.ruling < hearing.board.size {
      any finding in result.findings { finding.ruling == request.ruling }
    }
  }

  board = hearing.board
  judgment = judge(board)
  needed = supporting_rulings(hearing, judgment)
  var findings = List<Finding>()
  for ruling in 0..board.size {
    invariant every earlier in 0..ruling {
      if hearing.petition.seals(earlier) {
        any finding in findings { finding.ruling == earlier }
      }
    }

    if hearing.petition.seals(ruling) or needed.has(ruling) {
      findings.push(find(board, judgment, ruling))
    }
  }

  // Undecided rulings share a step, and read best from the latest back to the earliest.
  findings.sort_by(finding => (judgment.steps[finding.ruling], -finding.ruling))
  Reasoning { allowed: hearing.new_challenges(), findings }
}

// All the rulings that the petition's verdicts rest on, however indirectly.
fn supporting_rulings(hearing: Hearing, judgment: Judgment) -> Set<Int> {
  var needed = Set<Int>()
  var waiting = hearing.petition.requests.map(request => request.ruling)
  while waiting.pop() is some(ruling) {
    for c in find(hearing.board, judgment, ruling).grounds {
      if needed.has(c.from) { continue }
      needed.add(c.from)
      waiting.push(c.from)
    }
  }

  needed
}

fn find(board: Board, judgment: Judgment, ruling: Int) -> Finding {
  Judgment { verdicts, steps } = judgment
  against = board.against(ruling)
  grounds = match verdicts[ruling] {
    :stands => against
    :undecided => against.filter(c => verdicts[c.from] == :undecided)
    :fallen => {
      // A challenger that was settled later might owe its standing to this very fall.
      blow = against.first_where(c => verdicts[c.from] == :stands and steps[c.from] < steps[ruling])
      [blow else panic("a ruling fell with no challenger standing")]
    }
  }

  Finding { ruling, verdict: verdicts[ruling], grounds }
}
