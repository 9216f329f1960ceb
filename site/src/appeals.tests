import ./petition { Request }

// 2 overturns 1, which overturns 0, which is sealed. 3 is a bystander.
fn chain() -> Hearing {
  petition = Petition { requests: [Request { ruling: 0, verdict: :fallen }] }
  Hearing(Board.of(4, [(1, 0), (2, 1)]), petition)
}

test "an appeal adds a challenge" {
  var hearing = chain()
  hearing.file(Appeal.add(3, 2))
  expect hearing.board == Board.of(4, [(1, 0), (2, 1), (3, 2)])
  expect hearing.appeals.size == 1
}

test "a redirect moves a challenge, and counts as one appeal" {
  var hearing = chain()
  hearing.file(Appeal.redirect(2, 1, 3))
  expect hearing.board == Board.of(4, [(1, 0), (2, 3)])
  expect hearing.appeals.size == 1
}

test "a sealed ruling may still challenge others" {
  var hearing = chain()
  hearing.file(Appeal.add(0, 2))
  expect hearing.board.has(Challenge { from: 0, to: 2 })
}

test "the clerk says what's wrong with an appeal" {
  var hearing = chain()
  expect hearing.file(Appeal.add(3, 3)) fails :challenges_itself
  expect hearing.file(Appeal.add(2, 1)) fails :already_made
  expect hearing.file(Appeal.redirect(2, 1, 1)) fails :already_made
  expect hearing.file(Appeal.add(3, 0)) fails :sealed(0)
  expect hearing.file(Appeal.redirect(2, 1, 0)) fails :sealed(0)
  expect hearing.file(Appeal.redirect(1, 0, 3)) fails :sealed(0)
  expect hearing.file(Appeal.redirect(3, 1, 2)) fails :not_on_board
  expect hearing.file(Appeal.add(3, 4)) fails :not_on_board
  expect hearing == chain()
}
