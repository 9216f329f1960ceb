// How the chart is turned on this screen, and where everything on it is.
import ./game
import ./knobs { place_knobs }
import ./layout { Layout }
import ./routing { Routed, Router }

pub var layout = layout_for_window()

// Whether the brief is beside the chart, as style.css has it, or above.
pub var is_side_by_side = has_room_for_brief()

task follow_window {
  loop {
    await Window.wait_for(["resize"])
    @layout = layout_for_window()
    @is_side_by_side = has_room_for_brief()
  }
}

fn layout_for_window() -> Layout {
  if Window.size().0 < 700 { :tall } else { :wide }
}

fn has_room_for_brief() -> Bool { Window.size().0 >= 1000 }

pub live cards = @layout.cards(game.case.rulings)

// The case's own challenges are routed first and only once, so that they stay still during play.
live opening = route_opening()

fn route_opening() -> (Router, List<Routed>) {
  var router = Router(@layout, @cards)
  routed = router.route_all(game.case.board.challenges)
  (router, routed)
}

pub live arrows = route_board()
pub live knobs = place_knobs(@arrows, game.case.petition, @cards)

fn route_board() -> List<Routed> {
  var router = copy @opening.0
  kept = @opening.1.filter(routed => game.hearing.board.has(routed.challenge))
  kept + router.route_all(game.hearing.new_challenges())
}
