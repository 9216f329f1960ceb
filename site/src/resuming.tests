import ./docket { written_cases }
import ./helpers { after_picks }

test "a game that isn't won is resumed just as it was left" (picks: List<u16>) {
  case = written_cases[each(0, 3, 7, 9)]
  left = after_picks(case.open_hearing(), picks)
  expect resume(case.board, case.petition, left.appeals)
    == if left.is_won() { case.open_hearing() } else { left }
}

test "a game that was left won opens fresh, and one that went on from a win doesn't" {
  case = written_cases[0]
  expect resume(case.board, case.petition, case.model_answer) == case.open_hearing()
  spoiled = case.model_answer + [Appeal.add(0, 4)]
  expect resume(case.board, case.petition, spoiled).appeals == spoiled
}

test "one refused filing spoils them all, wherever it comes" {
  case = written_cases[3]
  good = Appeal.add(2, 4)
  refused = each(
    Appeal.add(4, 0),
    Appeal.add(3, 3),
    Appeal.add(3, 7),
    Appeal.add(-1, 3),
    Appeal.add(2, 4),
    Appeal.redirect(1, 0, 3),
    Appeal.redirect(1, 5, 3),
  )
  expect resume(case.board, case.petition, [good]).appeals == [good]
  expect resume(case.board, case.petition, [good, refused]) == case.open_hearing()
  expect resume(case.board, case.petition, [refused, good]) == case.open_hearing()
}
