import ./docket { written_cases }
import ./helpers { after_appeals }

fn hearing_of(filings: [Appeal]) -> Hearing {
  var hearing = Hearing(Board.of(5, [(1, 0)]), Petition { requests: [] })
  for appeal in filings { hearing.file(appeal) }
  hearing
}

test "withdrawing a redirect puts its challenge back, and leaves the other filings in order" {
  (first, last) = (Appeal.add(3, 4), Appeal.add(4, 2))
  hearing = hearing_of([first, Appeal.redirect(1, 0, 2), last])
  expect without(hearing, 1) == :heard(hearing_of([first, last]))
}

test "a withdrawal is refused for the first filing that would have nothing to move" {
  hearing = hearing_of([
    Appeal.add(2, 3), Appeal.add(4, 3), Appeal.redirect(2, 3, 4), Appeal.redirect(2, 4, 0),
  ])
  expect without(hearing, 0) == :refused(2) and without(hearing, 2) == :refused(3)
}

test "a withdrawal is refused if a later filing would make a challenge twice" {
  expect without(hearing_of([Appeal.redirect(1, 0, 2), Appeal.add(1, 0)]), 0) == :refused(1)
}

test "withdrawing the last filing always gives the hearing before it" (picks: [u16; 6]) {
  before = after_appeals(written_cases[3].open_hearing(), picks[..5])
  expect without(after_appeals(before, picks[5..]), 5) == :heard(before)
}
