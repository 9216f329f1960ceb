// knobs.tests also checks the way of each arrow on the charts that it draws.
import ./docket { written_cases }
import ./helpers { expect_clear_way }
import ./search { open_appeals }

test "every arrow that can be filed joins its own two cards, and passes under none" {
  set_time_limit(120s)
  for layout in Layout.all {
    for case in written_cases {
      cards = layout.cards(case.rulings)
      var router = Router(layout, cards)
      for c in case.board.challenges { expect_clear_way(router.route(c), c, cards) }
      for appeal in open_appeals(case.open_hearing()) {
        if appeal.instead_of is not none { continue }
        var next = copy router
        expect_clear_way(next.route(appeal.challenge), appeal.challenge, cards)
      }
    }
  }
}

test "there's still a way when every ruling challenges every other" {
  set_time_limit(120s)
  cards = Layout.tall.cards(written_cases[9].rulings)
  var router = Router(:tall, cards)
  for from in 0..cards.size {
    for to in 0..cards.size {
      challenge = Challenge { from, to }
      if from != to { expect_clear_way(router.route(challenge), challenge, cards) }
    }
  }
}
