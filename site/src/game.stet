// The case that's being played, and what the player is doing with it.
import router
import extra/undo
import ./appeals { Appeal, Hearing }
import ./board { Board }
import ./docket { written_cases }
import ./grip { Grip }
import ./remarks
import ./ripple { waves_between }
import ./verdicts { judge }

const wave_time = 420ms

pub var case = written_cases.get((router.query("case")?.to_int() else 1) - 1) else written_cases[0]
pub var hearing = @case.open_hearing()
pub var history = undo.History<Hearing>.new()
pub var held: Grip? = none
pub var is_opinion_open = false

// What the clerk had to say about the last thing that happened.
var news: Text? = none

// The verdicts on the chart, which lag behind the board while a change spreads, and the rulings
// that the change has just reached.
pub var verdicts = judge(@hearing.board).verdicts
pub var latest_wave = List<Int>()

// This waits for the chart to catch up, so that the news doesn't arrive before its cause.
pub live is_granted = not show_change.running and @hearing.is_won()

pub live remark = if @held is some(grip) {
  remarks.on_holding(@case, grip)
} else {
  @news else remarks.on_opening(@case)
}

pub fn pick_up(grip: Grip) { @held = grip }

pub fn let_go() { @held = none }

// Puts whatever is held down on a ruling.
pub fn put_down(target: Int) {
  grip = replace(edit @held, none) else return
  if grip.appeal_against(target) is some(appeal) { file(appeal) }
}

fn file(appeal: Appeal) {
  before = copy @hearing.board
  @history.change(edit @hearing, it => it.file(appeal)) catch objection {
    @news = remarks.on_objection(@case, objection)
    return
  }

  show_change(before, remarks.on_filing(@case, appeal, before, @hearing.board), is_filing: true)
}

pub fn withdraw() {
  before = copy @hearing.board
  if @history.undo(edit @hearing) {
    show_change(before, "Struck from the record. The court saw nothing.")
  }
}

pub fn reinstate() {
  before = copy @hearing.board
  if @history.redo(edit @hearing) {
    show_change(before, "Restored to the record. Do make up your mind.")
  }
}

pub fn start_over() {
  (before, fresh) = (copy @hearing.board, @case.open_hearing())
  @history.change(edit @hearing, it => it = copy fresh)
  show_change(before, none)
}

// Follows every change to the board. If an earlier change is still spreading, that skips to its
// end.
action show_change(before: Board, words: Text?, is_filing: Bool = false) {
  restart if running

  (@held, @news) = (none, words)
  (@verdicts, @latest_wave) = (judge(before).verdicts, [])
  after = judge(@hearing.board).verdicts
  for wave in waves_between(before, @hearing.board) {
    await sleep(wave_time)
    for ruling in wave { @verdicts[ruling] = after[ruling] }
    @latest_wave = wave
  }

  await sleep(wave_time)
  @latest_wave = []
  if is_filing and @hearing.is_won() {
    // The goose gets a moment to enjoy it.
    await sleep(500ms)
    open_opinion()
  }
}

pub fn open_opinion() { (@held, @is_opinion_open) = (none, true) }

pub fn close_opinion() { @is_opinion_open = false }
