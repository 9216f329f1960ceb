import test_tabs { css, open_tab }
import ./board { Board }
import ./verdicts { judge }

with test_tabs

test "the legend puts the solid arrow beside the ruling that falls" {
  tab = open_tab("/")
  expect tab.texts(css(".law li:has(.shot.stands)")) == ["It falls when any challenger stands."]
}

// On each of these boards, ruling 1 is the only challenger of ruling 0.
test "each picture of the law shows a challenger, its arrow, and the verdict that they bring about" {
  place = each(".brief", ".rulebook")
  (word, board) = each(
    ("stands", Board.of(3, [(1, 0), (2, 1)])),
    ("falls", Board.of(3, [(1, 0)])),
    ("undecided", Board.of(3, [(1, 0), (2, 1), (1, 2)])),
  )
  verdicts = judge(board).verdicts
  tab = open_tab("/")
  if place == ".rulebook" { tab.click("Rules") }
  picture =
    ".challenger.{verdicts[1].name} + .shot.{verdicts[1].name} + .decided.{verdicts[0].name}"
  expect tab.texts(css("{place} .law li:has({picture}) b")) == [word]
}
