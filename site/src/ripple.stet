// How a change to the board spreads across the chart. The verdicts themselves change at once, and
// this only decides the order in which they're shown.
import ./board { Board }
import ./verdicts { Verdict, judge }

// Each wave is the rulings that get their new verdicts together. The first has those that gained or
// lost a challenger, and each later one has those that the wave before it challenges.
pub fn waves_between(before: Board, after: Board) -> List<List<Int>> {
  require before.size == after.size

  var waiting = changed_rulings(judge(before).verdicts, judge(after).verdicts)
  var causes = after.challenges.filter(c => not before.has(c))
    + before.challenges.filter(c => not after.has(c))
  var waves = List<List<Int>>()
  loop {
    wave = waiting.filter(ruling => causes.any(c => c.to == ruling))
    if wave.is_empty() { return waves }
    waiting.retain(ruling => not wave.has(ruling))
    causes = after.challenges.filter(c => wave.has(c.from))
    waves.push(wave)
  }
}

pub fn changed_rulings(before: [Verdict], after: [Verdict]) -> List<Int> {
  List
    .filled_by(after.size, ruling => Int(ruling))
    .filter(ruling => before[ruling] != after[ruling])
}
