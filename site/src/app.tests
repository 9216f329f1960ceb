import test_tabs { BrowserTab, css, open_tab, role, wait }
import ./board { Board }
import ./helpers { add, clerk, has_arrow, stamps }
import ./verdicts { judge }

with test_tabs

test "the chart shows the first case as it stands" {
  tab = open_tab("/")
  expect tab.texts(css(".year")) == ["1903", "1926", "1949", "1968", "1994"]
  expect stamps(tab) == "Fallen Stands Fallen Stands Stands"
  expect tab.texts(css(".seal")) == ["must stand", "must stand"]
  expect tab.count(css(".arrow")) == 3
  expect has_arrow(tab, "Re Poultry", "Goose v. Hatter")
  expect has_arrow(tab, "Crumb v. Crown", "Re Poultry")
  expect has_arrow(tab, "Re Drizzle", "Crumb v. Crown")
}

test "the shortcuts do what the rules say" {
  tab = open_tab("/")
  tab.click("Rules")
  expect tab.texts(css(".shortcuts dt"))
    == ["Undo", "Redo", "Ask for a hint", "Ask why", "Put down what you're holding, or stop asking"]
  tab.press("escape")
  tab.press("h")
  expect clerk(tab).starts_with("Re Drizzle could do with a new challenger.")
  tab.click("Re Drizzle")
  tab.press("escape")
  add(tab, "Re Jack Frost", "Re Poultry")
  tab.press("ctrl+z")
  expect not has_arrow(tab, "Re Jack Frost", "Re Poultry")
  tab.press("ctrl+shift+z")
  expect has_arrow(tab, "Re Jack Frost", "Re Poultry")
}

test "an opinion waits until the rules are closed, and can't be undone from under its reader" {
  tab = open_tab("/")
  add(tab, "Re Jack Frost", "Re Drizzle")
  tab.click("Rules")
  wait(4s)
  expect tab.count(role(:dialog)) == 1 and not tab.is_visible("Petition granted")
  tab.click("Close")
  tab.press("ctrl+z")
  expect tab.is_visible("Petition granted") and has_arrow(tab, "Re Jack Frost", "Re Drizzle")
}

test "nothing is cut off, and the chart stays still while the clerk talks" {
  set_time_limit(120s)
  (width, height) = each((320, 568), (340, 640), (720, 900), (1024, 640), (1366, 768))
  tab = open_tab("/?case=2")
  tab.resize(width, height)
  before = tab.bounding_box(css(".chart"))
  tab.press("h")
  expect tab.bounding_box(css(".chart")) == before
  tab.visit("/?case=10")
  expect not tab.overflows_horizontally(css("html"))
  expect tab.count(css(".chart.tall")) == (if width < 700 { 1 } else { 0 })
  chart = tab.bounding_box(css(".chart"))
  for card in tab.bounding_boxes(css(".ruling")) {
    expect chart.x < card.x and card.x + card.width < chart.x + chart.width
    expect chart.y < card.y and card.y + card.height < chart.y + chart.height
  }
}

// Reads the board from the arrows that are drawn, whichever case the page has wandered to.
fn board_on_chart(tab: BrowserTab) -> Board {
  names = tab.texts(css("main .name"))
  var pairs = List<(Int, Int)>()
  for from, challenger in names {
    for to, target in names {
      if has_arrow(tab, challenger, target) { pairs.push((from, to)) }
    }
  }

  expect names.size >= 5 and pairs.size == tab.count(css("main .arrow"))
  Board.of(names.size, pairs)
}

test "random play never breaks the page, or leaves a stamp at odds with the arrows" {
  set_time_limit(120s)
  tab = open_tab("/?case={each(1, 5, 10)}")
  for steps in [60, 10, 10, 10, 10] {
    tab.run_random_steps(steps)
    expect stamps(tab) == judge(board_on_chart(tab)).verdicts.map(it => Text(it.stamp)).join(" ")
  }
}

test "a knob that's reached by keyboard isn't left under the clerk's desk" {
  tab = open_tab("/?case=10")
  tab.resize(900, 700)
  tab.focus("Redirect: Re Lids challenges Re Regalia")
  tab.press("tab")
  wait(1s)
  expect tab.is_focused("Redirect: Re Re Error challenges Re Error")
  expect not tab.bounding_box(css(":focus")).overlaps(tab.bounding_box(css(".desk")))
}

test "every card and knob is in full view when Tab reaches it, whatever the window" {
  set_time_limit(120s)
  (width, height) = each((340, 560), (844, 390), (900, 700), (1100, 500), (1366, 500))
  tab = open_tab("/?case=10")
  tab.resize(width, height)
  tab.focus("Goose v. Hatter")
  for _ in 1..tab.count(css(".chart button")) {
    tab.press("tab")
    wait(1s)
    focused = tab.bounding_box(css(".chart :focus"))

    // Scrolling goes by whole pixels.
    expect focused.y > -1.0 and focused.y + focused.height <= tab.bounding_box(css(".desk")).y
  }
}
