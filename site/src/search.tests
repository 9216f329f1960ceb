import ./board { Board }
import ./circuit { circuit_case }
import ./docket { written_cases }
import ./helpers { Few, after_filing, after_picks, board_from }
import ./petition { Request }
import ./verdicts { Verdict }

fn hearing_for(board: Board, wanted: [(Int, Verdict)]) -> Hearing {
  Hearing(board, Petition {
    requests: wanted.map(((ruling, verdict)) => Request { ruling, verdict }),
  })
}

test "a petition that's already granted takes no appeals" {
  expect shortest_win(hearing_for(Board(2), [(0, :stands)]), 3) == some([])
}

test "one redirect is found where adding would take two" {
  board = Board.of(5, [(1, 0), (2, 1), (3, 4)])
  hearing = hearing_for(board, [(0, :fallen), (2, :stands), (4, :stands)])
  expect shortest_win(hearing, 3) == some([Appeal.redirect(2, 1, 3)])
  expect shortest_win(hearing, 0) is none
}

test "nothing can topple a sealed ruling that has no challengers" {
  expect shortest_win(hearing_for(Board(3), [(0, :fallen)]), 3) is none
}

// Takes no short cuts: it files every appeal in every order, and asks the real judge.
fn can_win_slowly(hearing: Hearing, limit: Int) -> Bool {
  if hearing.is_won() { return true }
  if limit == 0 { return false }
  size = hearing.board.size
  for from in 0..size {
    for to in 0..size {
      for former in -1..size {
        var next = hearing
        appeal = if former < 0 { Appeal.add(from, to) } else { Appeal.redirect(from, former, to) }
        next.file(appeal) catch _ { continue }
        if can_win_slowly(next, limit - 1) { return true }
      }
    }
  }

  false
}

test "the search agrees with trying everything" (pairs: List<(Few, Few)>, wanted: [Verdict; 3]) {
  set_time_limit(120s)

  // The three rulings in the petition each get a challenger, or few petitions could be granted.
  board = board_from([(Few(3), Few(0)), (4, 1), (5, 2)] + pairs[..min(pairs.size, 6)])
  var hearing = hearing_for(board, [(0, wanted[0]), (1, wanted[1]), (2, wanted[2])])
  win = shortest_win(hearing, 2) else {
    expect not can_win_slowly(hearing, 2)
    return
  }

  expect win.is_empty() or not can_win_slowly(hearing, win.size - 1)
  for appeal in win { hearing.file(appeal) }
  expect hearing.is_won()
}

test "the search agrees with trying everything in the middle of the largest cases" {
  set_time_limit(120s)
  case = if each(true, false) { written_cases[9] } else { circuit_case(7) }
  on_course = after_filing(case.open_hearing(), case.model_answer[2..])
  var hearing = after_picks(on_course, each(List<u16>(), [40], [1234]))
  win = shortest_win(hearing, 2) else {
    expect not can_win_slowly(hearing, 2)
    return
  }

  expect win.size > 0 and not can_win_slowly(hearing, win.size - 1)
  for appeal in win { hearing.file(appeal) }
  expect hearing.is_won()
}
