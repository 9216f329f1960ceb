// The case that's being played, and what the player is doing with it.
import ./activity { Inquiry }
import ./address
import ./appeals { Appeal }
import ./board { Board }
import ./explaining { explain }
import ./hints { Hint, has_hint, hint_for }
import ./listing { Listing }
import ./record { without }
import ./remarks
import ./ripple { waves_between }
import ./sitting { Sitting }
import ./verdicts { judge }

const wave_time = 420ms

var sitting = Sitting.open(address.listing)

pub live listing = @sitting.listing
pub live case = @sitting.case
pub live hearing = @sitting.hearing
pub live can_undo = @sitting.can_undo()
pub live can_redo = @sitting.can_redo()

// The latest hint on this position.
pub var hint: Hint? = none

// What the clerk had to say about the last thing that happened, if anything has.
var news: Text? = none

// The verdicts on the chart, which lag behind the board while a change spreads, and the rulings
// that the change has just reached.
pub var verdicts = judge(@hearing.board).verdicts
pub var latest_wave = List<Int>()

// This waits for the chart to catch up, so that the news doesn't arrive before its cause.
pub live is_granted = not show_change.running and @hearing.is_won()

pub live offers_hint = has_hint(@case, @hearing)

// These are checked after every event of every test on the page, including random play.
tested claim show_change.running or @verdicts == judge(@hearing.board).verdicts
tested claim @hearing.original == @case.board and @hearing.petition == @case.petition
tested claim if activity.is_opinion_open { @hearing.is_won() }
tested claim if activity.held is some(:challenge(challenge)) { @hearing.board.has(challenge) }

tested claim if activity.inquiry?.explanation is some(shown) {
  shown == explain(@hearing.board, shown.ruling) and @verdicts == judge(@hearing.board).verdicts
}

pub live remark = if activity.held is some(grip) {
  remarks.on_holding(@case, grip)
} else if activity.inquiry is some(inquiry) {
  inquiry.words
} else {
  @news else remarks.on_opening(@case, @hearing.appeals.size)
}

task follow_address {
  restart on address.listing

  if address.listing != @listing { open(address.listing) }
}

fn open(wanted: Listing) {
  show_change.stop()
  @sitting = Sitting.open(wanted)
  (@verdicts, @latest_wave) = (judge(@hearing.board).verdicts, [])
  leave_position(none)
}

// Whatever the player was doing, and any hint, was about a position that has now gone.
fn leave_position(words: Text?) {
  activity.end()
  (@hint, @news) = (none, words)
}

// Puts whatever is held down on a ruling.
pub fn put_down(target: Int) {
  grip = activity.held else return
  activity.let_go()
  if grip.appeal_against(target) is some(appeal) { file(appeal) }
}

fn file(appeal: Appeal) {
  before = copy @hearing.board
  @sitting.file(appeal) catch objection {
    @news = remarks.on_objection(@case, objection)
    return
  }

  show_change(before, remarks.on_filing(@case, appeal, before, @hearing.board), can_win: true)
}

pub fn ask_for_hint() {
  if not @offers_hint { return }
  given = hint_for(@case, @hearing, is_blunt: @hint is not none)
  activity.end()
  (@hint, @news) = (given, given.words)
}

pub fn toggle_asking() {
  if activity.is_asking {
    activity.stop_asking()
  } else {
    activity.ask(Inquiry { words: remarks.on_asking })
  }
}

// A change that's still spreading skips to its end, so that the stamps bear the clerk out.
pub fn ask_about(ruling: Int) {
  (@verdicts, @latest_wave) = (judge(@hearing.board).verdicts, [])
  explanation = explain(@hearing.board, ruling)
  activity.ask(Inquiry { words: remarks.on_explaining(@case, explanation), explanation })
}

// Takes the filing at this position off the record.
pub fn withdraw(at: Int) {
  before = copy @hearing
  match without(before, at) {
    :refused(later) => {
      words = remarks.on_refused_withdrawal(at, later)
      if activity.is_asking { return activity.ask(Inquiry { words }) }
      activity.let_go()
      @news = words
    }
    :heard(left) => {
      @sitting.change_to(left)
      words = remarks.on_withdrawal(@case, before.appeals[at], before.board, left.board)
      show_change(before.board, words, can_win: true)
    }
  }
}

pub fn step_back() {
  before = copy @hearing
  if @sitting.undo() { show_change(before.board, remarks.on_step(before, @hearing)) }
}

pub fn step_forward() {
  before = copy @hearing
  if @sitting.redo() { show_change(before.board, remarks.on_step(before, @hearing)) }
}

pub fn start_over() {
  (before, fresh) = (copy @hearing.board, @case.open_hearing())
  @sitting.change_to(fresh)
  show_change(before, none)
}

// Follows every change to the board, and saves it at once. If an earlier change is still spreading,
// that skips to its end.
action show_change(before: Board, words: Text?, can_win: Bool = false) {
  restart if running

  @sitting.save()
  leave_position(words)
  (@verdicts, @latest_wave) = (judge(before).verdicts, [])
  after = judge(@hearing.board).verdicts
  for wave in waves_between(before, @hearing.board) {
    await sleep(wave_time)

    // Asking about a card has brought every stamp up to date.
    if @verdicts == after { break }
    for ruling in wave { @verdicts[ruling] = after[ruling] }
    @latest_wave = wave
  }

  await sleep(wave_time)
  @latest_wave = []
  if can_win and @hearing.is_won() {
    // The goose gets a moment to enjoy it.
    await sleep(500ms)
    activity.open_opinion()
  }
}
