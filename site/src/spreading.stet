// Shows a change to the board one wave at a time.
import ./board { Board }
import ./ripple { waves_between }
import ./verdicts { Verdict, judge }

const wave_time = 420ms

// The chart's verdicts while they lag behind the board. It's none once they've caught up.
pub var lagging: List<Verdict>? = none

// The rulings that the change has just reached.
pub var latest_wave = List<Int>()

// If an earlier change is still spreading, that skips to its end.
pub action spread(before: Board, after: Board) {
  restart if running

  (@lagging, @latest_wave) = (judge(before).verdicts, [])
  verdicts = judge(after).verdicts
  for wave in waves_between(before, after) {
    await sleep(wave_time)
    if edit @lagging is some(shown) {
      for ruling in wave { shown[ruling] = verdicts[ruling] }
    } else {
      break
    }

    @latest_wave = wave
  }

  await sleep(wave_time)
  catch_up()
}

// Brings every stamp up to date at once. A change that's spreading then shows no more waves.
pub fn catch_up() { (@lagging, @latest_wave) = (none, []) }

pub fn stop() {
  spread.stop()
  catch_up()
}
