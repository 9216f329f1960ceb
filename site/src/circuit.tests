import ./helpers { expect_fair }

fn expect_sound(number: CircuitNumber) {
  case = circuit_case(number)
  expect_fair(case)
  expect case.par() == (if number % 2 == 0 { 2 } else { 3 })
  expect case.rulings[0] == hat_ruling
  expect case.petition.requests.all(request => not case.board.against(request.ruling).is_empty())
  expect case.board.challenges.all(c => case.rulings[c.from].year > case.rulings[c.to].year)
}

test "a circuit case can be won at par and no faster, and overturns only earlier rulings" {
  set_time_limit(120s)
  for number in 1..=60 { expect_sound(number) }
  expect_sound(20270108)
  expect_sound(99_999_999)
}

test "a number gives the same case each time" {
  expect circuit_case(7) == circuit_case(7) and circuit_case(7) != circuit_case(9)
}
