import ./appeals { Appeal }
import ./docket { written_cases }
import ./helpers { after_filing, after_picks }
import ./search { shortest_win }

test "the way back keeps a good filing that came after a bad one" {
  case = written_cases[4]
  hearing = after_filing(case.open_hearing(), [Appeal.add(2, 3), case.model_answer[0]])
  retreat = way_back(case, hearing)
  expect (retreat.first, retreat.withdrawals) == (0, 1)
}

test "of two bad filings, the way back begins with the later" {
  case = written_cases[4]
  hearing =
    after_filing(case.open_hearing(), [Appeal.add(2, 3), Appeal.add(3, 7), case.model_answer[0]])
  retreat = way_back(case, hearing)
  expect (retreat.first, retreat.withdrawals) == (1, 2)
}

// Without the first two the third would win at par, but neither can go while the third is there.
test "a good filing has to go too, if the bad ones can't be withdrawn from under it" {
  case = written_cases[1]
  there_and_back = [Appeal.redirect(5, 3, 2), Appeal.redirect(5, 2, 3)]
  hearing = after_filing(case.open_hearing(), there_and_back + case.model_answer)
  retreat = way_back(case, hearing)
  expect (retreat.first, retreat.withdrawals) == (2, 3)
}

// Takes no short cuts: it tries the withdrawals in every order, and files what's left each time.
fn gets_back_slowly(case: Case, filings: [Appeal], withdrawals: Int) -> Bool {
  hearing = after_filing(case.open_hearing(), filings) catch _ { return false }
  if withdrawals > 0 { return latest_start(case, filings, withdrawals) is not none }
  filings.size <= case.par() and shortest_win(hearing, case.par() - filings.size) is not none
}

fn latest_start(case: Case, filings: [Appeal], withdrawals: Int) -> Int? {
  for at in reverse 0..filings.size {
    if gets_back_slowly(case, filings[..at] + filings[at + 1..], withdrawals - 1) { return at }
  }

  none
}

test "the way back agrees with trying every order" (pick: u8, early: List<u16>, late: List<u16>) {
  set_time_limit(120s)
  case = written_cases[pick % 7]
  var hearing = after_picks(case.open_hearing(), early[..early.size % 4])

  // A stray filing may have got in the way of this good one.
  hearing.file(case.model_answer[0]) catch _ {}
  hearing = after_picks(hearing, late[..late.size % 3])
  expect can_make_par(case, hearing) == gets_back_slowly(case, hearing.appeals, 0)
  if can_make_par(case, hearing) { return }
  retreat = way_back(case, hearing)
  expect latest_start(case, hearing.appeals, retreat.withdrawals) == retreat.first
  for fewer in 1..retreat.withdrawals { expect not gets_back_slowly(case, hearing.appeals, fewer) }
}
