// One visit to a case: its hearing, and the steps that Undo and Redo can take from there.
import extra/undo
import ./appeals { Appeal, Hearing }
import ./cases { Case }
import ./keeping
import ./listing { Listing }

pub type Sitting {
  pub readonly listing: Listing,
  pub readonly case: Case,
  pub readonly hearing: Hearing,
  history: undo.History<Hearing>,
}

// The case opens as it was left. There's a step for each kept filing, however many there are, so
// that Undo leads back to the opening board.
pub fn Sitting.open(listing: Listing) -> Sitting {
  case = listing.to_case()
  kept = keeping.reopen(listing, case)
  history = undo.History<Hearing>.new(max_steps: Size.max_items())
  var sitting = Sitting { listing, hearing: case.open_hearing(), case, history }
  for appeal in kept.appeals {
    sitting.file(appeal) catch _ { panic("it was accepted before") }
  }

  sitting
}

// Files an appeal as one step, or fails with the clerk's Objection.
pub fn Sitting.file(edit self, appeal: Appeal) {
  @history.change(edit @hearing, it => it.file(appeal))
}

// This is one step too, however many filings come or go.
pub fn Sitting.change_to(edit self, hearing: Hearing) {
  @history.change(edit @hearing, it => it = copy hearing)
}

pub fn Sitting.can_undo(self) -> Bool { @history.can_undo() }

pub fn Sitting.can_redo(self) -> Bool { @history.can_redo() }

// These return false if there's no step to take.
pub fn Sitting.undo(edit self) -> Bool { @history.undo(edit @hearing) }

pub fn Sitting.redo(edit self) -> Bool { @history.redo(edit @hearing) }
