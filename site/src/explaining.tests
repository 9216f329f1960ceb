fn pairs(challenges: [Challenge]) -> List<(Int, Int)> { challenges.map(c => (c.from, c.to)) }

test "a fall is put down to every challenger that stands, and no other" {
  // Ruling 3 has fallen, and 4 is undecided.
  board = Board.of(6, [(1, 0), (2, 0), (3, 0), (4, 0), (1, 3), (4, 5), (5, 4)])
  expect pairs(explain(board, 0).arrows()) == [(1, 0), (2, 0)]
  expect explain(board, 1) == Explanation { ruling: 1, verdict: :stands, grounds: [] }
}

test "doubt is traced to a loop by undecided rulings alone" {
  // The shorter way from the loop is by ruling 1, which has fallen.
  board = Board.of(7, [(1, 0), (6, 1), (4, 1), (2, 0), (3, 2), (4, 3), (4, 5), (5, 4)])
  why = explain(board, 0)
  expect pairs(why.grounds) == [(2, 0)]
  expect pairs(why.ring) == [(4, 5), (5, 4)] and pairs(why.way) == [(4, 3), (3, 2), (2, 0)]
  expect [0, 1, 2, 3, 4, 5, 6].filter(ruling => not why.involves(ruling)) == [1, 6]
}

test "a ruling on a loop has no way to go" {
  why = explain(Board.of(3, [(0, 1), (1, 2), (2, 0)]), 1)
  expect pairs(why.ring) == [(1, 2), (2, 0), (0, 1)] and why.way.is_empty()
}
