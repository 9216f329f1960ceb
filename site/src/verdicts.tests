import ./helpers { Few, board_from }

fn verdicts_of(size: Size, pairs: [(Int, Int)]) -> List<Verdict> {
  judge(Board.of(size, pairs)).verdicts
}

test "a ruling that nobody challenges stands" {
  expect verdicts_of(0, []).is_empty()
  expect verdicts_of(2, []) == [:stands, :stands]
}

test "striking down a challenger revives what it overturned" {
  expect verdicts_of(3, [(1, 0)]) == [:fallen, :stands, :stands]
  expect verdicts_of(3, [(1, 0), (2, 1)]) == [:stands, :fallen, :stands]
}

test "one standing challenger is enough, however many have fallen" {
  expect verdicts_of(4, [(1, 0), (2, 0), (3, 1)]) == [:fallen, :fallen, :stands, :stands]
}

test "a loop is undecided, and so is what hangs on it" {
  expect verdicts_of(3, [(1, 2), (2, 1), (1, 0)]) == [:undecided, :undecided, :undecided]
  expect verdicts_of(3, [(0, 1), (1, 2), (2, 0)]) == [:undecided, :undecided, :undecided]
}

test "a standing ruling breaks a loop from outside" {
  expect verdicts_of(3, [(0, 1), (1, 0), (2, 1)]) == [:stands, :fallen, :stands]
}

// A different way to the same verdicts: start from nobody, and keep taking all the rulings that the
// last group defends against every challenger.
fn standing_by_defense(board: Board) -> List<Int> {
  var group = List<Int>()
  for _ in 0..board.size {
    beaten = board.challenges.filter(c => group.has(c.from)).map(c => c.to)
    group.clear()
    for ruling in 0..board.size {
      if board.challenges.all(c => c.to != ruling or beaten.has(c.from)) { group.push(ruling) }
    }
  }

  group
}

test "the verdicts match a model that's worked out another way" (pairs: List<(Few, Few)>) {
  board = board_from(pairs)
  standing = standing_by_defense(board)
  for ruling, verdict in judge(board).verdicts {
    is_beaten = board.challenges.any(c => c.to == ruling and standing.has(c.from))
    expect (verdict == :stands) == standing.has(ruling)
    expect (verdict == :fallen) == is_beaten
  }
}
