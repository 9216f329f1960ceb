// The case that's being played, the moves that the player can make, and what follows each one.
import ./activity { Inquiry }
import ./address
import ./appeals { Appeal }
import ./board { Board }
import ./hints { Hint, has_hint, hint_for }
import ./keeping
import ./record
import ./remarks
import ./sitting { Sitting }
import ./spreading
import ./verdicts { judge }

var sitting = Sitting.open(address.listing)

// The latest hint on this position.
pub var hint: Hint? = none

// What the clerk had to say about the last thing that happened, if anything has.
var news: Text? = none

pub live listing = @sitting.listing
pub live case = @sitting.case
pub live hearing = @sitting.hearing
pub live can_undo = @sitting.can_undo()
pub live can_redo = @sitting.can_redo()
pub live offers_hint = has_hint(@case, @hearing)

// The verdicts on the chart, which lag behind the board while a change spreads.
pub live verdicts = spreading.lagging else judge(@hearing.board).verdicts

// This waits for the chart to catch up, so that the news doesn't arrive before its cause.
pub live is_granted =
  not spreading.spread.running and not hand_down_opinion.running and @hearing.is_won()

pub live remark = if activity.held is some(grip) {
  remarks.on_holding(@case, grip)
} else if activity.inquiry is some(inquiry) {
  inquiry.words
} else {
  @news else remarks.on_opening(@case, @hearing.appeals.size)
}

// These are checked after every event of every test on the page, including random play.
tested claim spreading.spread.running or @verdicts == judge(@hearing.board).verdicts
tested claim @hearing.original == @case.board and @hearing.petition == @case.petition
tested claim if activity.is_opinion_open { @hearing.is_won() }
tested claim if activity.held is some(:challenge(challenge)) { @hearing.board.has(challenge) }

task open_case {
  restart on address.listing

  if address.listing == @listing { return }
  @sitting = Sitting.open(address.listing)
  leave_position()
}

// Puts whatever is held down on a ruling.
pub fn put_down(target: Int) {
  grip = activity.held else return
  activity.let_go()
  if grip.appeal_against(target) is some(appeal) { file(appeal) }
}

fn file(appeal: Appeal) {
  before = copy @hearing.board
  @sitting.file(appeal) catch objection {
    say_refusal(remarks.on_objection(@case, objection))
    return
  }

  save_and_show(before, remarks.on_filing(@case, appeal, before, @hearing.board))
  if @hearing.is_won() { hand_down_opinion() }
}

// Takes the filing at this position off the record.
pub fn withdraw(at: Int) {
  before = copy @hearing
  match record.withdraw(before, at) {
    :refused(later) => say_refusal(remarks.on_refused_withdrawal(at, later))
    :heard(left) => {
      @sitting.change_to(left)
      words = remarks.on_withdrawal(@case, before.appeals[at], before.board, left.board)
      save_and_show(before.board, words)
      if left.is_won() { hand_down_opinion() }
    }
  }
}

pub fn step_back() {
  before = copy @hearing
  if @sitting.undo() {
    save_and_show(before.board, remarks.on_step(before, @hearing))
  }
}

pub fn step_forward() {
  before = copy @hearing
  if @sitting.redo() {
    save_and_show(before.board, remarks.on_step(before, @hearing))
  }
}

pub fn start_over() {
  (before, fresh) = (copy @hearing.board, @case.open_hearing())
  @sitting.change_to(fresh)
  save_and_show(before, none)
}

pub fn ask_for_hint() {
  if not @offers_hint { return }
  given = hint_for(@case, @hearing, is_blunt: @hint is not none)
  activity.end()
  (@hint, @news) = (given, remarks.on_hint(@case, @hearing, given))
}

// A refusal changes nothing, so it ends neither a hint nor the asking.
fn say_refusal(words: Text) {
  if activity.is_asking { return activity.ask(Inquiry { words }) }
  activity.let_go()
  @news = words
}

// This follows every change to the board.
fn save_and_show(before: Board, words: Text?) {
  keeping.save(@listing, @hearing)
  leave_position()
  @news = words
  spreading.spread(before, @hearing.board)
}

// Ends all that was about the last position, now that the board or the case has changed.
fn leave_position() {
  activity.end()
  spreading.stop()
  hand_down_opinion.stop()
  (@hint, @news) = (none, none)
}

// Only a filing or a withdrawal opens the opinion by itself, and never Undo or Redo.
action hand_down_opinion() {
  restart if running

  await until not spreading.spread.running

  // The goose gets a moment to enjoy it.
  await sleep(500ms)
  activity.open_opinion()
}
