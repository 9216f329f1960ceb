import random
import ./helpers { Few, after_picks, board_from }
import ./petition { Petition, Request }
import ./search { open_appeals }

fn hearing_about(ruling: Int, board: Board) -> Hearing {
  Hearing(board, Petition { requests: [Request { ruling, verdict: :stands }] })
}

fn outline(hearing: Hearing) -> List<(Int, Verdict, List<Int>)> {
  reason(hearing).map(it => (it.ruling, it.verdict, it.grounds.map(c => c.from)))
}

test "the reasoning runs from an unchallenged ruling to the petition, and leaves out the rest" {
  hearing = hearing_about(0, Board.of(5, [(1, 0), (2, 1), (2, 3)]))
  expect outline(hearing) == [(2, :stands, []), (1, :fallen, [2]), (0, :stands, [1])]
}

test "a fall isn't blamed on a ruling that stands only because of it" {
  hearing = hearing_about(0, Board.of(3, [(0, 1), (1, 0), (2, 1)]))
  expect outline(hearing) == [(2, :stands, []), (1, :fallen, [2]), (0, :stands, [1])]
}

test "after any appeals, the reasoning has just the findings that the petition rests on, in order" (
  pairs: List<(Few, Few)>,
  rulings: [Few; 3],
  picks: List<u16>,
) {
  asked = rulings[..each(1, 3)]
  petition = Petition { requests: asked.map(ruling => Request { ruling, verdict: :stands }) }
  hearing = after_picks(Hearing(board_from(pairs), petition), picks[..min(picks.size, 6)])
  findings = reason(hearing)
  expect asked.all(ruling => findings.count(finding => finding.ruling == ruling) == 1)
  var relevant = Set.of(asked.map(ruling => Int(ruling)))
  for _ in findings {
    for finding in findings {
      if not relevant.has(finding.ruling) { continue }
      for c in finding.grounds { relevant.add(c.from) }
    }
  }

  expect findings.size == relevant.size and findings.all(finding => relevant.has(finding.ruling))
  for at, finding in findings {
    known = if finding.verdict == :undecided { findings[..] } else { findings[..at] }
    expect finding.grounds.all(c => known.any(other => other.ruling == c.from))
  }
}

// The boards come from a seed, since generated lists seldom have a loop with a fallen challenger.
test "no appeal about rulings that the reasoning leaves out could change the outcome" {
  var rng = random.new(1)
  for _ in 0..1000 {
    var pairs = List<(Few, Few)>()
    for _ in 0..8 { pairs.push((rng.below(6), rng.below(6))) }
    hearing = hearing_about(0, board_from(pairs))
    mentioned = reason(hearing).map(finding => finding.ruling)
    for appeal in open_appeals(hearing) {
      if mentioned.any(it => it == appeal.challenge.to or appeal.instead_of == it) { continue }
      var after = copy hearing
      after.file(appeal)
      expect judge(after.board).verdicts[0] == judge(hearing.board).verdicts[0]
    }
  }
}
