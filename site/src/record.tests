import ./docket { written_cases }
import ./helpers { after_filing, after_picks }

fn opening() -> Hearing { Hearing(Board.of(5, [(1, 0)]), Petition { requests: [] }) }

test "withdrawing a redirect puts its challenge back, and leaves the other filings in order" {
  (first, last) = (Appeal.add(3, 4), Appeal.add(4, 2))
  hearing = after_filing(opening(), [first, Appeal.redirect(1, 0, 2), last])
  expect withdraw(hearing, 1) == :heard(after_filing(opening(), [first, last]))
}

test "a withdrawal is refused for the first filing that would have nothing to move" {
  hearing = after_filing(opening(), [
    Appeal.add(2, 3), Appeal.add(4, 3), Appeal.redirect(2, 3, 4), Appeal.redirect(2, 4, 0),
  ])
  expect withdraw(hearing, 0) == :refused(2) and withdraw(hearing, 2) == :refused(3)
}

test "a withdrawal is refused if a later filing would make a challenge twice" {
  hearing = after_filing(opening(), [Appeal.redirect(1, 0, 2), Appeal.add(1, 0)])
  expect withdraw(hearing, 0) == :refused(1)
}

test "withdrawing the last filing always gives the hearing before it" (picks: [u16; 6]) {
  before = after_picks(written_cases[3].open_hearing(), picks[..5])
  expect withdraw(after_picks(before, picks[5..]), 5) == :heard(before)
}
