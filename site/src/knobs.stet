// Where each arrow's knob goes. It has a usual place just behind the head, and slides along its own
// arrow to get clear of any other that passes there.
import ./board { Challenge }
import ./geometry { Area, Line, Point }
import ./petition { Petition }
import ./routing { Routed, knob_room }

// From the middle of a knob, an arrow this far away misses its whole button.
const arrow_gap = knob_room / 2.0 + 3.0
const card_gap = 11.0

// A knob doesn't move to gain less than this, so placing them comes to an end.
const least_gain = 0.5

// A challenge to a sealed ruling can't be moved, and so has no knob.
pub fn place_knobs(arrows: [Routed], petition: Petition, cards: [Area]) -> Map<Challenge, Point> {
  movable = arrows.filter(routed => not petition.seals(routed.challenge.to))
  var knobs = Map.of(movable, routed => (routed.challenge, routed.arrow.usual_knob_place()))

  // A knob that moves may leave room for one that had none.
  loop {
    var has_moved = false
    for routed in movable {
      knobs[routed.challenge] = clearer_place(routed, knobs, arrows, cards) else continue
      has_moved = true
    }

    if not has_moved { return knobs }
  }
}

// The nearest free place that's clear of the other arrows, or else the one that's farthest from
// them. It's none if the knob is as well off where it is.
fn clearer_place(
  own: Routed,
  knobs: Map<Challenge, Point>,
  arrows: [Routed],
  cards: [Area],
) -> Point? {
  var lines =
    arrows.filter(other => other.challenge != own.challenge).flat_map(other => other.arrow.lines())
  var best: Point? = none, best_gap = gap_between(knobs[own.challenge], lines)
  for place in own.arrow.knob_places() {
    if best_gap + least_gain >= arrow_gap { break }
    is_taken = cards.any(card => card.grown(card_gap).contains(place))
      or knobs.any((other, knob) => other != own.challenge and knob.distance_to(place) < knob_room)
    if is_taken { continue }

    // A line that rules out one place will probably rule out the next, so it goes to the front.
    if lines.find_where(line => line.distance_to(place) <= best_gap + least_gain) is some(at) {
      lines.swap(0, at)
      continue
    }

    (best, best_gap) = (place, gap_between(place, lines))
  }

  best
}

fn gap_between(place: Point, lines: [Line]) -> F64 {
  var gap = F64.infinity()
  for line in lines { gap = min(gap, line.distance_to(place)) }
  gap
}
