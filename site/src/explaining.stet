// Why one ruling has its verdict. The clerk's words and the chart both get all that they show from
// here.
import ./board { Board, Challenge }
import ./verdicts { Verdict, judge, obeys_both_tests }

// `grounds` are the challenges to the ruling that decide it. If it's undecided, `ring` goes once
// round a loop, and `way` leads from there to the ruling, unless that's on the loop itself.
pub data Explanation {
  ruling: Int,
  verdict: Verdict,
  grounds: List<Challenge>,
  ring: List<Challenge> = [],
  way: List<Challenge> = [],
}

// Each challenge is made by the target of the one before it.
spec fn is_path(path: [Challenge], from: Int, to: Int) -> Bool {
  if path.size == 0 { return from == to }

  path[0].from == from
    and path[path.size - 1].to == to
    and every at in 1..path.size { path[at].from == path[at - 1].to }
}

spec fn carries_doubt(path: [Challenge], board: Board, verdicts: [Verdict]) -> Bool {
  every c in path {
    board.has(c) and verdicts.get(c.from) == :undecided and verdicts.get(c.to) == :undecided
  }
}

// The ring is one loop, which visits no ruling twice, and the way leads from it to this ruling.
spec fn is_loop_reaching(ring: [Challenge], way: [Challenge], ruling: Int) -> Bool {
  ring.size > 0
    and ring.all_distinct(c => c.to)
    and is_path(ring, ring[0].from, ring[0].from)
    and is_path(way, ring[0].from, ruling)
}

pub fn explain(board: Board, ruling: Int) -> Explanation {
  require 0 <= ruling < board.size
  spec truth = judge(board).verdicts

  claim result.ruling == ruling and result.verdict == truth[ruling]

  // It gives every challenger that decides the ruling, and no other.
  claim every c: Challenge {
    result.grounds.has(c)
      == (board.has(c) and c.to == ruling and match result.verdict {
        :stands => true
        :fallen => truth[c.from] == :stands
        :undecided => truth[c.from] == :undecided
      })
  }

  claim if result.verdict == :stands {
    every c in result.grounds { truth[c.from] == :fallen }
  } else {
    result.grounds.size > 0
  }

  claim if result.verdict == :undecided {
    is_loop_reaching(result.ring, result.way, ruling)
      and carries_doubt(result.ring, board, truth)
      and carries_doubt(result.way, board, truth)
  } else {
    result.ring.is_empty() and result.way.is_empty()
  }

  // It rests only on challenges that are on the board.
  claim every c in result.grounds + result.ring + result.way { board.has(c) }

  claim terminates
  claim never panics

  verdicts = judge(board).verdicts
  verdict = verdicts[ruling]
  grounds = board.against(ruling).filter(c => verdicts[c.from] == deciding(verdict))
  if verdict != :undecided { return Explanation { ruling, verdict, grounds } }
  (ring, way) = trace_doubt(board, verdicts, ruling)
  Explanation { ruling, verdict, grounds, ring, way }
}

// The verdict on the challengers that give a ruling this one.
table deciding(verdict: Verdict) -> Verdict {
  :stands    => :fallen
  :fallen    => :stands
  :undecided => :undecided
}

// An undecided ruling always has an undecided challenger. So going back from one to the next comes
// round, sooner or later, to a ruling that has been passed already.
fn trace_doubt(
  board: Board,
  verdicts: [Verdict],
  ruling: Int,
) -> (List<Challenge>, List<Challenge>) {
  proved require obeys_both_tests(board, verdicts) and verdicts.get(ruling) == :undecided
  claim is_loop_reaching(result.0, result.1, ruling)
  claim carries_doubt(result.0, board, verdicts) and carries_doubt(result.1, board, verdicts)
  claim terminates
  claim never panics

  var trail = List<Challenge>(), reached = ruling
  loop {
    invariant is_path(trail, reached, ruling) and carries_doubt(trail, board, verdicts)

    // No ruling has been passed twice, so the trail can't be longer than the board is large.
    invariant trail.all_distinct(c => c.to) and every c in trail { c.to != reached }
    decreases board.size - trail.size

    step = board.against(reached).first_where(c => verdicts[c.from] == :undecided)
      else panic("a ruling is undecided with no undecided challenger")
    trail.insert(0, step)
    proof pigeonhole_in_range(trail, c => c.to, 0, board.size)
    reached = step.from
    if trail.find_where(c => c.to == reached) is some(last) {
      return (trail[..last + 1], trail[last + 1..])
    }
  }
}

pub fn Explanation.arrows(self) -> List<Challenge> { @grounds + @ring + @way }

pub fn Explanation.involves(self, ruling: Int) -> Bool {
  ruling == @ruling or @arrows().any(c => c.from == ruling)
}
