import test_tabs { css, open_tab }
import ./board { Board }
import ./helpers { add, redirect }
import ./verdicts { judge }

with test_tabs

test "the legend puts the solid arrow beside the ruling that falls" {
  tab = open_tab("/")
  expect tab.texts(css(".law li:has(.shot.stands)")) == ["It falls when any challenger stands."]
}

// On each of these boards, ruling 1 is the only challenger of ruling 0.
test "each picture of the law shows a challenger, its arrow, and the verdict that they bring about" {
  place = each(".brief", ".rulebook")
  (word, board) = each(
    ("stands", Board.of(3, [(1, 0), (2, 1)])),
    ("falls", Board.of(3, [(1, 0)])),
    ("undecided", Board.of(3, [(1, 0), (2, 1), (1, 2)])),
  )
  verdicts = judge(board).verdicts
  tab = open_tab("/")
  if place == ".rulebook" { tab.click("Rules") }
  picture =
    ".challenger.{verdicts[1].name} + .shot.{verdicts[1].name} + .decided.{verdicts[0].name}"
  expect tab.texts(css("{place} .law li:has({picture}) b")) == [word]
}

test "the rules say what each kind of knob means, and the chart bears them out" {
  tab = open_tab("/?case=2")
  tab.click("Rules")
  expect tab.texts(css(".knobs li")) == [
    "A brass knob is on a challenge that the case began with. You can redirect it.",
    "A blue knob is on one that you added or redirected. You can move it again.",
    "No knob means that the challenge is aimed at a sealed ruling, and can't be moved.",
  ]
  tab.click("Close")
  expect tab.count(css(".arrow")) == 4 and tab.count(css(".knob")) == 2
  expect tab.count(css(".knob.filed")) == 0
  redirect(tab, "Re Anatomy", "Beak v. Board", "Re Brims")
  add(tab, "Re Scarves", "Re Brims")
  expect tab.count(css(".knob")) == 3 and tab.count(css(".knob.filed")) == 2
}

test "the rules explain each kind of help" {
  tab = open_tab("/")
  tab.click("Rules")
  expect tab.texts(css(".remedies b")) == ["The record", "Withdraw", "Hint", "Why?"]
}
