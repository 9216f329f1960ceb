// The case that's being played, and what the player is doing with it.
import router
import extra/undo
import ./appeals { Appeal, Hearing }
import ./docket { written_cases }
import ./grip { Grip }
import ./remarks
import ./verdicts { judge }

pub var case = written_cases.get((router.query("case")?.to_int() else 1) - 1) else written_cases[0]
pub var hearing = @case.open_hearing()
pub var history = undo.History<Hearing>.new()
pub var held: Grip? = none

// What the clerk had to say about the last thing that happened.
var news: Text? = none

pub live verdicts = judge(@hearing.board).verdicts

pub live remark = if @held is some(grip) {
  remarks.on_holding(@case, grip)
} else {
  @news else remarks.on_opening(@case)
}

pub fn pick_up(grip: Grip) { @held = grip }

pub fn let_go() { @held = none }

// Puts whatever is held down on a ruling.
pub fn put_down(target: Int) {
  grip = replace(edit @held, none) else return
  if grip.appeal_against(target) is some(appeal) { file(appeal) }
}

fn file(appeal: Appeal) {
  before = copy @verdicts
  @history.change(edit @hearing, it => it.file(appeal)) catch objection {
    @news = remarks.on_objection(@case, objection)
    return
  }

  announce(remarks.on_filing(@case, appeal, before, @verdicts))
}

pub fn withdraw() {
  if @history.undo(edit @hearing) { announce("Struck from the record. The court saw nothing.") }
}

pub fn reinstate() {
  if @history.redo(edit @hearing) { announce("Restored to the record. Do make up your mind.") }
}

pub fn start_over() {
  fresh = @case.open_hearing()
  @history.change(edit @hearing, it => it = copy fresh)
  announce(none)
}

// Follows every change to the board.
fn announce(take words: Text?) {
  @held = none
  @news = words
}
