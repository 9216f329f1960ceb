// How a change to the board spreads across the chart. The verdicts themselves change at once, and
// this only decides the order in which they're shown.
import ./board { Board }
import ./verdicts { Judgment, Verdict, is_well_founded, judge, obeys_both_tests }

// Each wave is the rulings that get their new verdicts together. The first has those that gained or
// lost a challenger, and each later one has those that the wave before it challenges.
pub fn waves_between(before: Board, after: Board) -> List<List<Int>> {
  require before.size == after.size

  // The waves reach every ruling whose verdict has changed, so no stamp is left out of date.
  claim every ruling in 0..after.size {
    (judge(before).verdicts[ruling] != judge(after).verdicts[ruling])
      == any wave in result { wave.has(ruling) }
  }

  claim terminates

  (was, now) = (judge(before), judge(after))
  var waiting = changed_rulings(was.verdicts, now.verdicts)
  var causes = after.challenges.filter(c => not before.has(c))
    + before.challenges.filter(c => not after.has(c))
  var waves = List<List<Int>>()
  loop {
    invariant every ruling in waiting { 0 <= ruling < after.size }
    invariant every ruling in 0..after.size {
      (was.verdicts[ruling] != now.verdicts[ruling])
        == (waiting.has(ruling) or any done in waves { done.has(ruling) })
    }

    // Whatever could account for a change that's still waiting is among the causes.
    invariant every c in before.challenges {
      if waiting.has(c.to) and not after.has(c) { causes.has(c) }
    }

    invariant every c in after.challenges {
      if waiting.has(c.to) and not causes.has(c) {
        before.has(c) and (waiting.has(c.from) or was.verdicts[c.from] == now.verdicts[c.from])
      }
    }

    decreases waiting.size

    wave = waiting.filter(ruling => causes.any(c => c.to == ruling))
    if wave.is_empty() {
      prove every ruling in waiting { was.verdicts[ruling] == now.verdicts[ruling] } by {
        stays_settled(before, was, after, now, waiting, ruling)
        stays_settled(after, now, before, was, waiting, ruling)
      }

      return waves
    }

    prove waiting.has(wave[0])
    waiting.retain(ruling => not wave.has(ruling))
    causes = after.challenges.filter(c => wave.has(c.from))
    waves.push(wave)
  }
}

// If nothing from outside a group of rulings has changed, no settled verdict inside it can.
proof fn stays_settled(
  before: Board,
  was: Judgment,
  after: Board,
  now: Judgment,
  group: [Int],
  ruling: Int,
) {
  require before.size == after.size and 0 <= ruling < before.size and group.has(ruling)
  require is_well_founded(before, was.verdicts, was.steps) and obeys_both_tests(after, now.verdicts)
  require every c in after.challenges {
    if group.has(c.to) { before.has(c) }
  }

  require every c in before.challenges {
    if group.has(c.to) {
      after.has(c) and (group.has(c.from) or was.verdicts[c.from] == now.verdicts[c.from])
    }
  }

  claim was.verdicts[ruling] == :undecided or was.verdicts[ruling] == now.verdicts[ruling]
  decreases was.steps[ruling] - Int.min_value()

  prove every c in before.challenges {
    if c.to == ruling and group.has(c.from) and was.steps[c.from] < was.steps[ruling] {
      was.verdicts[c.from] == :undecided or was.verdicts[c.from] == now.verdicts[c.from]
    }
  } by {
    stays_settled(before, was, after, now, group, c.from)
  }
}

fn changed_rulings(before: [Verdict], after: [Verdict]) -> List<Int> {
  require before.size == after.size
  claim every ruling: Int {
    result.has(ruling) == (0 <= ruling < after.size and before[ruling] != after[ruling])
  }

  List
    .filled_by(after.size, ruling => Int(ruling))
    .filter(ruling => before[ruling] != after[ruling])
}
