// The case that's being played, and what the player is doing with it.
import router
import extra/undo
import ./appeals { Appeal, Hearing }
import ./board { Board }
import ./explaining { Explanation, explain }
import ./grip { Grip }
import ./hints { Hint, has_hint, hint_for }
import ./keeping
import ./listing { Listing }
import ./progress
import ./record { without }
import ./remarks
import ./ripple { waves_between }
import ./verdicts { judge }

const wave_time = 420ms

// What the clerk is saying while the player is asking why, and what the chart shows with it.
pub data Inquiry { words: Text, explanation: Explanation? = none }

// An address that names no case leads here. It stays put after a win, so that Back returns to it.
var home = progress.first_unwon() else Listing.written(1)

pub var listing = listing_in_address()
pub var case = @listing.to_case()
pub var hearing = keeping.reopen(@listing, @case)
pub var history = history_of(@hearing)
pub var held: Grip? = none
pub var hint: Hint? = none
pub var inquiry: Inquiry? = none
pub var is_opinion_open = false

// What the clerk had to say about the last thing that happened.
var news = remarks.on_resuming(@hearing.appeals.size)

// The verdicts on the chart, which lag behind the board while a change spreads, and the rulings
// that the change has just reached.
pub var verdicts = judge(@hearing.board).verdicts
pub var latest_wave = List<Int>()

// This waits for the chart to catch up, so that the news doesn't arrive before its cause.
pub live is_granted = not show_change.running and @hearing.is_won()

pub live offers_hint = has_hint(@case, @hearing)
pub live is_asking = @inquiry is not none

// These are checked after every event of every test on the page, including random play.
tested claim show_change.running or @verdicts == judge(@hearing.board).verdicts
tested claim @hearing.original == @case.board and @hearing.petition == @case.petition
tested claim if @is_opinion_open { @hearing.is_won() and @held is none }
tested claim if @held is some(:challenge(challenge)) { @hearing.board.has(challenge) }
tested claim if @inquiry is not none { @held is none and not @is_opinion_open }

tested claim if @inquiry?.explanation is some(shown) {
  shown == explain(@hearing.board, shown.ruling) and @verdicts == judge(@hearing.board).verdicts
}

pub live remark = if @held is some(grip) {
  remarks.on_holding(@case, grip)
} else if @inquiry is some(inquiry) {
  inquiry.words
} else {
  @news else remarks.on_opening(@case)
}

fn listing_in_address() -> Listing {
  Listing.parse(router.query("case"), router.query("circuit")) else @home
}

task follow_address {
  restart on router.url

  wanted = listing_in_address()
  if wanted == @listing { return }
  open(wanted)

  // A link scrolls to the top, but if it closes a dialog, the next draw puts the old scroll back.
  if router.arrival == :pushed {
    await next_draw()
    Window.scroll("html", 0, 0)
  }
}

fn open(wanted: Listing) {
  show_change.stop()
  (@listing, @case) = (wanted, wanted.to_case())
  @hearing = keeping.reopen(@listing, @case)
  @history = history_of(@hearing)
  @news = remarks.on_resuming(@hearing.appeals.size)
  (@verdicts, @latest_wave) = (judge(@hearing.board).verdicts, [])
  (@held, @hint, @inquiry, @is_opinion_open) = (none, none, none, false)
}

// A step for each filing, however many there are, so that Undo leads back to the opening board.
fn history_of(resumed: Hearing) -> undo.History<Hearing> {
  var steps = undo.History<Hearing>.new(max_steps: Size.max_items())
  var so_far = Hearing(resumed.original, resumed.petition)
  for appeal in resumed.appeals {
    steps.change(edit so_far, it => it.file(appeal)) catch _ { panic("it was accepted before") }
  }

  steps
}

pub fn pick_up(grip: Grip) {
  if not @is_asking { @held = grip }
}

pub fn let_go() { @held = none }

// Puts whatever is held down on a ruling.
pub fn put_down(target: Int) {
  grip = replace(edit @held, none) else return
  if grip.appeal_against(target) is some(appeal) { file(appeal) }
}

fn file(appeal: Appeal) {
  before = copy @hearing.board
  @history.change(edit @hearing, it => it.file(appeal)) catch objection {
    @news = remarks.on_objection(@case, objection)
    return
  }

  show_change(before, remarks.on_filing(@case, appeal, before, @hearing.board), can_win: true)
}

pub fn ask_for_hint() {
  if not @offers_hint { return }
  given = hint_for(@case, @hearing, is_blunt: @hint is not none)
  (@held, @hint, @inquiry, @news) = (none, given, none, given.words)
}

pub fn toggle_asking() {
  if @is_asking { return stop_asking() }
  (@held, @inquiry) = (none, Inquiry { words: remarks.on_asking })
}

pub fn stop_asking() { @inquiry = none }

// A change that's still spreading skips to its end, so that the stamps bear the clerk out.
pub fn ask_about(ruling: Int) {
  (@verdicts, @latest_wave) = (judge(@hearing.board).verdicts, [])
  explanation = explain(@hearing.board, ruling)
  @inquiry = Inquiry { words: remarks.on_explaining(@case, explanation), explanation }
}

// Takes the filing at this position off the record.
pub fn withdraw(at: Int) {
  before = copy @hearing
  match without(before, at) {
    :refused(later) => {
      words = remarks.on_refused_withdrawal(at, later)
      if @is_asking { @inquiry = Inquiry { words } } else { (@held, @news) = (none, words) }
    }
    :heard(left) => {
      @history.change(edit @hearing, it => it = copy left)
      words = remarks.on_withdrawal(@case, before.appeals[at], before.board, left.board)
      show_change(before.board, words, can_win: true)
    }
  }
}

pub fn step_back() {
  before = copy @hearing
  if @history.undo(edit @hearing) { show_change(before.board, remarks.on_step(before, @hearing)) }
}

pub fn step_forward() {
  before = copy @hearing
  if @history.redo(edit @hearing) { show_change(before.board, remarks.on_step(before, @hearing)) }
}

pub fn start_over() {
  (before, fresh) = (copy @hearing.board, @case.open_hearing())
  @history.change(edit @hearing, it => it = copy fresh)
  show_change(before, none)
}

// Dropping a won case's filings comes first, since that may make room for the win.
fn save() {
  keeping.keep(@listing, @hearing)
  if @hearing.is_won() { progress.record_win(@listing, @hearing.appeals.size) }
}

// Follows every change to the board, and saves it at once. If an earlier change is still spreading,
// that skips to its end.
action show_change(before: Board, words: Text?, can_win: Bool = false) {
  restart if running

  save()
  (@held, @hint, @inquiry, @news) = (none, none, none, words)
  (@verdicts, @latest_wave) = (judge(before).verdicts, [])
  after = judge(@hearing.board).verdicts
  for wave in waves_between(before, @hearing.board) {
    await sleep(wave_time)

    // Asking about a card has brought every stamp up to date.
    if @verdicts == after { break }
    for ruling in wave { @verdicts[ruling] = after[ruling] }
    @latest_wave = wave
  }

  await sleep(wave_time)
  @latest_wave = []
  if can_win and @hearing.is_won() {
    // The goose gets a moment to enjoy it.
    await sleep(500ms)
    open_opinion()
  }
}

pub fn open_opinion() { (@held, @inquiry, @is_opinion_open) = (none, none, true) }

pub fn close_opinion() { @is_opinion_open = false }
