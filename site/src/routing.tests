import ./docket { written_cases }
import ./search { open_appeals }

fn expect_clear_way(arrow: Arrow, challenge: Challenge, cards: [Area]) {
  expect cards[challenge.from].grown(8.0).contains(arrow.points[0])
  expect cards[challenge.to].grown(8.0).contains(arrow.tip())
  for at in 1..arrow.points.size {
    piece = Line { from: arrow.points[at - 1], to: arrow.points[at] }
    expect not cards.any(card => card.is_hit_by(piece))
  }
}

test "every arrow that can be filed joins its own two cards, and passes under none" {
  set_time_limit(120s)
  for layout in Layout.all {
    for case in written_cases {
      cards = layout.cards(case.rulings)
      var router = Router(layout, cards)
      for c in case.board.challenges { expect_clear_way(router.route(c), c, cards) }
      for appeal in open_appeals(case.open_hearing()) {
        if appeal.instead_of is not none { continue }
        var next = copy router
        expect_clear_way(next.route(appeal.challenge), appeal.challenge, cards)
      }
    }
  }
}

test "no two knobs overlap, even once a case is won" {
  for layout in Layout.all {
    for case in written_cases {
      var router = Router(layout, layout.cards(case.rulings))
      made = case.model_answer.map(appeal => appeal.challenge)
      var knobs = List<Point>()
      for challenge in case.board.challenges + made {
        knob = router.route(challenge).knob()
        expect knobs.all(other => other.distance_to(knob) > 30.0)
        knobs.push(knob)
      }
    }
  }
}

test "there's still a way when every ruling challenges every other" {
  set_time_limit(120s)
  cards = Layout.tall.cards(written_cases[9].rulings)
  var router = Router(:tall, cards)
  for from in 0..cards.size {
    for to in 0..cards.size {
      challenge = Challenge { from, to }
      if from != to { expect_clear_way(router.route(challenge), challenge, cards) }
    }
  }
}
