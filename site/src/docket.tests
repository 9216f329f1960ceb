import ./helpers { expect_fair }

test "each case can be won at par, and no faster" {
  set_time_limit(120s)
  for case in written_cases { expect_fair(case) }
}

test "the cases never get shorter" {
  expect written_cases.map(case => case.par()) == [1, 1, 1, 2, 2, 2, 2, 3, 3, 4]
}

test "a ruling overturns only earlier ones, but for two old appeals" {
  var forward = List<(Int, Int)>()
  for case in written_cases {
    for challenge in case.board.challenges {
      (from, to) = (case.rulings[challenge.from].year, case.rulings[challenge.to].year)
      if from <= to { forward.push((from, to)) }
    }
  }

  expect forward == [(1922, 1966), (1969, 1993)]
}
