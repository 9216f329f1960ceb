// Which entry of the record the player is pointing at, or has focused. The later of the two counts.
import ./activity
import ./drawing
import ./game

var hovered: Int? = none
var focused: Int? = none

pub live entry = if @hovered is none { @focused } else { @hovered }

// An entry that's removed never hears that it has been left. And whatever the clerk has just
// picked out comes before an entry that the focus happens to rest on.
task forget {
  restart on game.listing, game.hearing, game.hint, activity.inquiry, drawing.is_side_by_side

  (@hovered, @focused) = (none, none)
}

pub fn hover(at: Int) { @hovered = at }

pub fn leave() { @hovered = none }

pub fn focus(at: Int) { (@hovered, @focused) = (none, at) }

pub fn blur() { @focused = none }
