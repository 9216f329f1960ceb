// "Why?", in which the clerk explains the verdict on each card that the player presses.
import ./activity { Inquiry }
import ./explaining { explain }
import ./game
import ./remarks
import ./spreading
import ./verdicts { judge }

// An explanation that's shown is of the present board, with every stamp up to date.
tested claim if activity.inquiry?.explanation is some(shown) {
  shown == explain(game.hearing.board, shown.ruling)
    and game.verdicts == judge(game.hearing.board).verdicts
}

pub fn toggle() {
  if activity.is_asking { return activity.stop_asking() }
  activity.ask(Inquiry { words: remarks.on_asking })
}

// A change that's still spreading skips to its end, so that the stamps bear the clerk out.
pub fn about(ruling: Int) {
  spreading.catch_up()
  explanation = explain(game.hearing.board, ruling)
  activity.ask(Inquiry { words: remarks.on_explaining(game.case, explanation), explanation })
}
