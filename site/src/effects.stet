// What a change to the board did to the verdicts, in figures.
import ./board { Board }
import ./verdicts { Verdict, judge }

// A ruling whose verdict changed is counted under its new one, whatever the old one was.
pub data Effect { toppled: Size, revived: Size, cast_into_doubt: Size }

// How many rulings have this verdict now, and didn't before.
spec fn newly(verdict: Verdict, was: [Verdict], now: [Verdict]) -> Int {
  range_list(0, now.size).count(ruling => now[ruling] == verdict and was[ruling] != verdict)
}

pub spec fn Effect.is_between(self, before: Board, after: Board) -> Bool {
  (was, now) = (judge(before).verdicts, judge(after).verdicts)
  before.size == after.size
    and @toppled == newly(:fallen, was, now)
    and @revived == newly(:stands, was, now)
    and @cast_into_doubt == newly(:undecided, was, now)
}

pub fn effect_between(before: Board, after: Board) -> Effect {
  require before.size == after.size
  claim result.is_between(before, after)

  // The figures are all zero only if every verdict is as it was.
  claim (result.toppled + result.revived + result.cast_into_doubt == 0)
    == (judge(before).verdicts == judge(after).verdicts)

  (was, now) = (judge(before).verdicts, judge(after).verdicts)
  var effect = Effect { toppled: 0, revived: 0, cast_into_doubt: 0 }
  for ruling in 0..now.size {
    if now[ruling] == was[ruling] { continue }
    match now[ruling] {
      :fallen => effect.toppled += 1
      :stands => effect.revived += 1
      :undecided => effect.cast_into_doubt += 1
    }
  }

  effect
}
