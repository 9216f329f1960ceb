import ./helpers { Few, after_appeals, board_from }
import ./petition { Petition }

fn account_after(filings: [Appeal]) -> List<Item> {
  var hearing = Hearing(Board.of(4, [(1, 0), (2, 1)]), Petition { requests: [] })
  for appeal in filings { hearing.file(appeal) }
  account_of(hearing)
}

fn mentions_after(filings: [Appeal]) -> List<Mention> {
  account_after(filings).map(item => item.mention)
}

fn cited(from: Int, to: Int) -> Mention { :cited(Challenge { from, to }) }

test "each filing is measured from the board that the one before it left" {
  items = account_after([Appeal.add(1, 2), Appeal.add(3, 2), Appeal.redirect(2, 1, 0)])
  expect items.map(item => item.is_redirect) == [false, false, true]
  expect items.map(it => (it.effect.toppled, it.effect.revived, it.effect.cast_into_doubt))
    == [(0, 0, 3), (2, 1, 0), (0, 0, 0)]
  expect account_after([]).is_empty()
}

test "a challenge that was redirected away isn't cited, even if the player made it" {
  expect mentions_after([Appeal.add(3, 2), Appeal.redirect(3, 2, 1)]) == [:moved(3), cited(3, 1)]
}

test "a challenge that's back on the board is cited, even one that the case began with" {
  expect mentions_after([Appeal.redirect(2, 1, 0), Appeal.redirect(2, 0, 1)])
    == [:moved(2), cited(2, 1)]
  expect mentions_after([Appeal.add(3, 2), Appeal.redirect(3, 2, 1), Appeal.add(3, 2)])
    == [cited(3, 2), cited(3, 1), cited(3, 2)]
}

test "after any appeals, the account cites just the filed challenges that are on the board" (
  pairs: List<(Few, Few)>,
  picks: List<u16>,
) {
  opening = Hearing(board_from(pairs), Petition { requests: [] })
  hearing = after_appeals(opening, picks[..min(picks.size, 6)])
  citations = account_of(hearing).filter_map(it => if it.mention is :cited(c) { c } else { none })
  expect citations == hearing.appeals.map(it => it.challenge).filter(c => hearing.board.has(c))
}
