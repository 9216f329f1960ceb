// Finds a way across the chart for each arrow. An arrow leaves one card by a door, may bend where
// gutters cross, and enters another card by a door. It never passes under a card, and it keeps away
// from the arrows that were routed before it.
import ./arrow { Arrow }
import ./board { Challenge }
import ./geometry { Area, Line, Point }
import ./layout { Layout }

// Each cost is the length of the detour that would be worth making to avoid it.
const bend_cost = 45.0
const crossing_cost = 50.0
const slant_cost = 110.0
const crowding_cost = 400.0
const off_center_cost = 8.0

// A knob that's covered can't be pressed, which is worse than any tangle.
const covered_knob_cost = 100_000.0

const door_margin = 7.0
const card_margin = 14.0
const lane_width = 15.0

// How far apart knobs are kept, which is also the width of a knob's button. table.css has it as
// --knob-room.
pub const knob_room = 36.0

// `lines` and `usual_knob_places` are what the arrows so far have taken up.
pub type Router {
  cards: List<Area>,
  bends: List<Point>,
  lines: List<Line> = [],
  usual_knob_places: List<Point> = [],
}

pub fn Router.new(layout: Layout, take cards: List<Area>) -> Router {
  lanes = [0.0, lane_width, -lane_width].map(shift => Point { x: shift, y: shift })
  Router { cards, bends: layout.junctions().flat_map(point => lanes.map(lane => point.plus(lane))) }
}

pub fn Router.route(edit self, challenge: Challenge) -> Arrow {
  points = @cheapest_way(challenge)
  for at in 1..points.size { @lines.push(Line { from: points[at - 1], to: points[at] }) }
  arrow = Arrow.through(points)
  @usual_knob_places.push(arrow.usual_knob_place())
  arrow
}

// A place where an arrow can start, bend or end. A door has the direction that it faces in.
data Stop { at: Point, facing: Point? = none, toll: F64 = 0.0, is_end: Bool = false }

// A stop that's yet to be explored, with the cheapest way to it that's known.
data Lead { stop: Stop, cost: F64 = F64.infinity(), way: List<Point> = [] }

// This is Dijkstra's search, from all of one card's doors to any of the other's.
fn Router.cheapest_way(self, challenge: Challenge) -> List<Point> {
  var leads = @bends.map(at => Lead { stop: Stop { at } })
  for door in doors(@cards[challenge.to]) {
    leads.push(Lead { stop: Stop { ..door, is_end: true } })
  }

  for door in doors(@cards[challenge.from]) {
    leads.push(Lead { stop: door, cost: 0.0, way: [door.at] })
  }

  walls = @walls(challenge)
  loop {
    here = leads.swap_remove(cheapest(leads))
    if here.stop.is_end { return here.way }
    for edit next in leads {
      line = Line { from: here.stop.at, to: next.stop.at }
      if here.cost + line.length() >= next.cost or walls.any(wall => wall.is_hit_by(line)) {
        continue
      }

      cost = here.cost + @leg_cost(line, here, next.stop)
      if cost < next.cost { (next.cost, next.way) = (cost, here.way + [line.to]) }
    }
  }
}

fn cheapest(leads: [Lead]) -> Int {
  var best = 0
  for at, lead in leads {
    if lead.cost < leads[best].cost { best = at }
  }

  best
}

// An arrow gives a wide berth to every card but its own two.
fn Router.walls(self, challenge: Challenge) -> List<Area> {
  List.filled_by(@cards.size, ruling => {
    is_own = ruling == challenge.from or ruling == challenge.to
    @cards[ruling].grown(if is_own { 0.0 } else { card_margin })
  })
}

// A card has three doors on each side, and one at each corner.
fn doors(card: Area) -> List<Stop> {
  frame = card.grown(door_margin)
  slant = 0.5.sqrt()
  var stops = List<Stop>()
  for side in [-1.0, 1.0] {
    for along in [0.0, -0.52, 0.52] {
      toll = off_center_cost * along.abs()
      stops.push(Stop { at: frame.point_at(side, along), facing: Point { x: side, y: 0.0 }, toll })
      stops.push(Stop { at: frame.point_at(along, side), facing: Point { x: 0.0, y: side }, toll })
    }

    for down in [-1.0, 1.0] {
      stops.push(Stop {
        at: card.grown(3.0).point_at(side, down),
        facing: Point { x: side, y: down }.times(slant),
      })
    }
  }

  stops
}

fn Router.leg_cost(self, line: Line, start: Lead, end: Stop) -> F64 {
  var cost = line.length() + door_cost(start.stop, line.to) + door_cost(end, line.from)
  for other in @lines {
    if other.crosses(line) { cost += crossing_cost }
    if are_crowded(line, other) { cost += crowding_cost }
  }

  if not end.is_end { return cost + bend_cost }
  place = Arrow.through(start.way + [line.to]).usual_knob_place()
  covered = @usual_knob_places.count(other => other.distance_to(place) < knob_room)
  cost + covered_knob_cost * F64(covered)
}

// An arrow is clearest when it meets a card squarely, in the middle of a side.
fn door_cost(stop: Stop, other: Point) -> F64 {
  facing = stop.facing else return 0.0
  squareness = other.minus(stop.at).dot(facing) / stop.at.distance_to(other)
  stop.toll + slant_cost * (1.0 - squareness)
}

// Two lines are hard to tell apart if either ends on the other.
fn are_crowded(a: Line, b: Line) -> Bool {
  gap = min(
    min(a.distance_to(b.from), a.distance_to(b.to)),
    min(b.distance_to(a.from), b.distance_to(a.to)),
  )
  gap < lane_width - 2.0
}

pub data Routed { challenge: Challenge, arrow: Arrow }

// Routes these challenges in order, around the ones that the router already has.
pub fn Router.route_all(edit self, challenges: [Challenge]) -> List<Routed> {
  var routed = List<Routed>()
  for challenge in challenges { routed.push(Routed { challenge, arrow: @route(challenge) }) }
  routed
}
