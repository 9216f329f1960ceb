// The reasoning of the court's written opinion. Its prose adds the pomp, and gets every citation
// from here or from the account of the filings.
import ./appeals { Hearing }
import ./board { Board, Challenge }
import ./verdicts { Judgment, Verdict, is_well_founded, judge, obeys_both_tests }

// A verdict on one ruling, and the challenges that are cited for it.
pub data Finding { ruling: Int, verdict: Verdict, grounds: List<Challenge> }

// The finding gives the true verdict, and its grounds are a good reason for that. It spares no
// ruling without dealing with every one of that ruling's challengers.
spec fn is_sound(finding: Finding, board: Board, verdicts: [Verdict]) -> Bool {
  Finding { ruling, verdict, grounds } = finding
  verdicts.get(ruling) == verdict and (every c in grounds { c.to == ruling }) and match verdict {
    :stands => (every c in board.challenges { c.to != ruling or grounds.has(c) })
      and (every c in grounds { verdicts.get(c.from) == :fallen })
    :fallen => grounds.size == 1 and verdicts.get(grounds[0].from) == :stands
    :undecided => (every c in board.challenges { c.to != ruling or grounds.has(c) })
      and (every c in grounds { verdicts.get(c.from) != :stands })
      and (any c in grounds { verdicts.get(c.from) == :undecided })
  }
}

spec fn explains(findings: [Finding], ruling: Int) -> Bool {
  any finding in findings { finding.ruling == ruling }
}

pub fn reason(hearing: Hearing) -> List<Finding> {
  claim terminates
  claim never panics

  // The opinion cites only challenges that really exist on the board.
  claim every finding in result {
    every c in finding.grounds { hearing.board.has(c) }
  }

  claim every finding in result {
    is_sound(finding, hearing.board, judge(hearing.board).verdicts)
  }

  // Nor can it get by with saying nothing: it has a finding on each ruling in the petition.
  claim every request in hearing.petition.requests { explains(result, request.ruling) }

  // Each ruling that it relies on has a finding of its own, and none has two.
  claim every finding in result {
    every c in finding.grounds { explains(result, c.from) }
  }

  claim result.all_distinct(finding => finding.ruling)

  // It never argues in a circle: a settled verdict rests only on findings that come before it.
  claim every at, finding in result {
    if finding.verdict != :undecided {
      every c in finding.grounds { explains(result[..at], c.from) }
    }
  }

  board = hearing.board
  judgment = judge(board)
  needed = supporting_rulings(hearing, judgment)
  var findings = List<Finding>()
  for ruling in 0..board.size {
    invariant every earlier in 0..ruling {
      if hearing.petition.seals(earlier) or needed.has(earlier) { explains(findings, earlier) }
    }

    invariant every finding in findings {
      0 <= finding.ruling < ruling
        and is_good(finding, board, judgment)
        and every c in finding.grounds { needed.has(c.from) }
    }

    if hearing.petition.seals(ruling) or needed.has(ruling) {
      findings.push(find(board, judgment, ruling))
    }
  }

  // Undecided rulings share a step, and read best from the latest back to the earliest.
  findings.sort_by(finding => (judgment.steps[finding.ruling], -finding.ruling))
  prove every finding in findings { is_good(finding, board, judgment) }
  findings
}

// All the rulings that the petition's verdicts rest on, however indirectly.
fn supporting_rulings(hearing: Hearing, judgment: Judgment) -> Set<Int> {
  proved require is_judgment_of(hearing.board, judgment)
  claim terminates
  claim never panics
  claim every ruling in 0..hearing.board.size {
    if hearing.petition.seals(ruling) or result.has(ruling) {
      every c in find(hearing.board, judgment, ruling).grounds { result.has(c.from) }
    }
  }

  var needed = Set<Int>()
  var waiting = hearing.petition.requests.map(request => request.ruling)
  while waiting.pop() is some(ruling) {
    invariant every r in waiting { 0 <= r < hearing.board.size }
    invariant every r in needed { 0 <= r < hearing.board.size }
    invariant needed.size <= hearing.board.size
    decreases waiting.size + hearing.board.size - needed.size
    invariant every other in 0..hearing.board.size {
      if (hearing.petition.seals(other) or needed.has(other)) and not waiting.has(other) {
        every c in find(hearing.board, judgment, other).grounds { needed.has(c.from) }
      }
    }

    grounds = find(hearing.board, judgment, ruling).grounds
    spec lead = waiting.size - needed.size
    for at, c in grounds {
      invariant every r in waiting { 0 <= r < hearing.board.size }
      invariant every r in needed { 0 <= r < hearing.board.size }
      invariant needed.size <= hearing.board.size and waiting.size - needed.size == lead
      invariant every other in 0..hearing.board.size {
        if (hearing.petition.seals(other) or needed.has(other))
            and not waiting.has(other)
            and other != ruling {
          every cited in find(hearing.board, judgment, other).grounds { needed.has(cited.from) }
        }
      }

      invariant every done in grounds[..at] { needed.has(done.from) }

      if needed.has(c.from) { continue }
      needed.add(c.from)
      proof pigeonhole_in_range(needed.items(), entry => entry.key, 0, hearing.board.size)
      waiting.push(c.from)
    }
  }

  needed
}

spec fn is_judgment_of(board: Board, judgment: Judgment) -> Bool {
  obeys_both_tests(board, judgment.verdicts)
    and is_well_founded(board, judgment.verdicts, judgment.steps)
}

// The finding is sound, and if it's settled, so were its grounds, at an earlier step.
spec fn is_good(finding: Finding, board: Board, judgment: Judgment) -> Bool {
  is_sound(finding, board, judgment.verdicts)
    and judgment.steps.size == board.size
    and 0 <= finding.ruling < board.size
    and every c in finding.grounds {
      board.has(c)
        and (finding.verdict == :undecided
          or judgment.steps[c.from] < judgment.steps[finding.ruling])
    }
}

fn find(board: Board, judgment: Judgment, ruling: Int) -> Finding {
  proved require is_judgment_of(board, judgment)
  require 0 <= ruling < board.size
  claim result.ruling == ruling and is_good(result, board, judgment)
  claim never panics

  Judgment { verdicts, steps } = judgment
  against = board.against(ruling)
  grounds = match verdicts[ruling] {
    :stands | :undecided => against
    :fallen => {
      // A challenger that was settled later might owe its standing to this very fall.
      blow = against.first_where(c => verdicts[c.from] == :stands and steps[c.from] < steps[ruling])
      [blow else panic("a ruling fell with no challenger standing")]
    }
  }

  Finding { ruling, verdict: verdicts[ruling], grounds }
}
