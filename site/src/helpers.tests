import ./board { Board, Challenge }

// There are few enough of these that generated challenges often meet and form loops.
pub type Few = Int where 0 <= it < 6

// A board of six rulings, with those of the pairs that can be challenges.
pub fn board_from(pairs: [(Few, Few)]) -> Board {
  var board = Board(6)
  for (from, to) in pairs {
    challenge = Challenge { from, to }
    if from != to and not board.has(challenge) { board.add(challenge) }
  }

  board
}
