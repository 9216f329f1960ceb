import random
import ./appeals { Hearing }
import ./arrow { Arrow }
import ./cases { Case }
import ./circuit { circuit_case }
import ./docket { written_cases }
import ./helpers { after_filing, after_picks, corners_of, expect_clear_way, gap_to }
import ./layout { Layout }
import ./routing { Router }
import ./search { open_appeals }

fn expect_apart(knobs: [Point]) {
  for at, knob in knobs {
    expect knobs[..at].all(other => other.distance_to(knob) > 30.0)
  }
}

// The arrows that a win gives up stay on this chart, so it's more crowded than the real one.
test "no two knobs overlap, in their usual places or their real ones, even once a case is won" {
  for layout in Layout.all {
    for case in written_cases {
      cards = layout.cards(case.rulings)
      var router = Router(layout, cards)
      arrows = router.route_all(case.board.challenges + case.model_answer.map(it => it.challenge))
      expect_apart(arrows.map(it => it.arrow.usual_knob_place()))
      expect_apart(place_knobs(arrows, case.petition, cards).values())
    }
  }
}

// Routes a board as the page does, with the case's own challenges first, and checks every arrow.
fn expect_clear_chart(layout: Layout, case: Case, hearings: [Hearing]) {
  cards = layout.cards(case.rulings)
  var opening = Router(layout, cards)
  original = opening.route_all(case.board.challenges)
  for hearing in hearings {
    var router = copy opening, usual_places = List<Point>()
    kept = original.filter(routed => hearing.board.has(routed.challenge))
    arrows = kept + router.route_all(hearing.new_challenges())
    for routed in arrows {
      expect_clear_way(routed.arrow, routed.challenge, cards)
      usual_places.push(routed.arrow.usual_knob_place())
    }

    knobs = place_knobs(arrows, case.petition, cards)
    expect arrows.all(it => knobs.has(it.challenge) != case.petition.seals(it.challenge.to))
    expect_within_reach(usual_places, layout, cards)
    expect_within_reach(knobs.values(), layout, cards)
    expect_clear_knobs(knobs, arrows, cards)
  }
}

fn expect_within_reach(knobs: [Point], layout: Layout, cards: [Area]) {
  expect_apart(knobs)
  for knob in knobs {
    expect not cards.any(card => card.contains(knob))
    expect 0.0 < knob.x < layout.width() and 0.0 < knob.y < layout.height()
  }
}

// A knob is on its own arrow. If another arrow comes within its button, then no free place on its
// own is any clearer, give or take the steps in which places are tried.
fn expect_clear_knobs(knobs: Map<Challenge, Point>, arrows: [Routed], cards: [Area]) {
  drawn = arrows.flat_map(it => {
    [it.arrow.shaft_path(), it.arrow.head_path()].map(path => (it.challenge, corners_of(path)))
  })

  for routed in arrows {
    knob = knobs.get(routed.challenge) else continue
    expect gap_to(routed.arrow.points, knob) < 0.1
    gap = gap_to_others(drawn, routed.challenge, knob)
    if gap > 20.25 { continue }
    for place in places_behind_head(routed.arrow) {
      is_free = knobs.all((other, at) => other == routed.challenge or at.distance_to(place) > 38.0)
        and not cards.any(card => card.grown(13.0).contains(place))
      if is_free {
        expect gap_to_others(drawn, routed.challenge, place) < gap + 2.0
      }
    }
  }
}

fn gap_to_others(drawn: [(Challenge, List<Point>)], own: Challenge, point: Point) -> F64 {
  var gap = F64.infinity()
  for (challenge, corners) in drawn {
    if challenge != own { gap = min(gap, gap_to(corners, point)) }
  }

  gap
}

fn places_behind_head(arrow: Arrow) -> List<Point> {
  var places = List<Point>()
  for at in 1..arrow.points.size {
    for step in 0..=50 {
      places.push(arrow.points[at - 1].toward(arrow.points[at], F64(step) / 50.0))
    }
  }

  places.filter(place => place.distance_to(arrow.tip()) >= 25.0)
}

test "in every written case, knobs are clear of other arrows at each step of the model answer" {
  for case in written_cases {
    var hearing = case.open_hearing(), hearings: List<Hearing> = [case.open_hearing()]
    for appeal in case.model_answer {
      hearing.file(appeal)
      hearings.push(hearing)
    }

    for layout in Layout.all { expect_clear_chart(layout, case, hearings) }
  }
}

fn after_each_new_challenge(case: Case) -> List<Hearing> {
  var hearings = List<Hearing>()
  for at, appeal in open_appeals(case.open_hearing()) {
    if appeal.instead_of is none { hearings.push(after_picks(case.open_hearing(), [u16(at)])) }
  }

  hearings
}

// On a phone, one appeal in each of the last three used to put a knob on top of another.
test "on the circuit, any first appeal has a clear way and a knob of its own" {
  set_time_limit(120s)
  case = circuit_case(each(1, 2, 3, 4, 20270108, 54, 55, 1683))
  for layout in Layout.all {
    expect_clear_chart(layout, case, after_each_new_challenge(case))
  }
}

test "circuit cases have clear charts when they open, and once they're won" {
  set_time_limit(120s)
  for number in 1..=60 {
    case = circuit_case(number)
    won = after_filing(case.open_hearing(), case.model_answer)
    for layout in Layout.all { expect_clear_chart(layout, case, [case.open_hearing(), won]) }
  }
}

test "the chart stays clear through a dozen stray appeals" {
  set_time_limit(120s)
  var rng = random.new(1)
  for case in written_cases + List.filled_by(60, at => circuit_case(at + 1)) {
    var picks = List<u16>()
    for _ in 0..12 { picks.push(u16(rng.below(60_000))) }
    hearings = [4, 8, 12].map(count => after_picks(case.open_hearing(), picks[..count]))
    for layout in Layout.all { expect_clear_chart(layout, case, hearings) }
  }
}
