import ./helpers { Few, board_from }

test "a change runs down a chain one ruling at a time" {
  before = Board.of(5, [(1, 0), (2, 1), (3, 2)])
  after = Board.of(5, [(1, 0), (2, 1), (3, 2), (4, 3)])
  expect waves_between(before, after) == [[3], [2], [1], [0]]
  expect waves_between(after, before) == [[3], [2], [1], [0]]
}

test "a redirect spreads from both of its ends" {
  before = Board.of(5, [(1, 0), (3, 2), (4, 1)])
  after = Board.of(5, [(1, 0), (3, 2), (4, 3)])
  expect waves_between(before, after) == [[1, 3], [0, 2]]
}

test "the waves reach each changed ruling once" (
  first: List<(Few, Few)>,
  second: List<(Few, Few)>,
) {
  before = board_from(first)
  for after in [board_from(second), board_from(first + second)] {
    reached = waves_between(before, after).flat_map(wave => wave).sorted()
    expect reached == changed_rulings(judge(before).verdicts, judge(after).verdicts)
  }
}
