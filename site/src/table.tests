import test_tabs { BoundingBox, BrowserTab, css, open_blank_tab, open_tab, wait }
import ./appeals { Appeal }
import ./circuit { circuit_case }
import ./docket { written_cases }
import ./geometry { Point }
import ./helpers {
  add, clerk, corners_of, filings, gap_to, has_arrow, middle_of, play_model_answer, press_appeal,
  redirect, resume_with, stamps,
}
import ./layout { Layout }
import ./search { open_appeals }

with test_tabs

test "pressing one ruling and then another adds a challenge" {
  tab = open_tab("/")
  tab.click("Re Jack Frost")
  expect clerk(tab) == "Which ruling shall Re Jack Frost challenge?"
  expect tab.texts(css(".barred .name")) == ["Goose v. Hatter", "Crumb v. Crown"]
  tab.click("Re Poultry")
  expect has_arrow(tab, "Re Jack Frost", "Re Poultry")
  expect clerk(tab) == "Filed: Re Jack Frost challenges Re Poultry. 1 toppled, 1 revived."
  expect stamps(tab) == "Stands Fallen Fallen Stands Stands"
}

test "pressing a knob and then a ruling redirects a challenge" {
  tab = open_tab("/?case=2")
  redirect(tab, "Re Anatomy", "Beak v. Board", "Re Brims")
  expect has_arrow(tab, "Re Anatomy", "Re Brims")
  expect not has_arrow(tab, "Re Anatomy", "Beak v. Board")
  expect stamps(tab) == "Stands Fallen Fallen Stands Stands Stands"
  expect clerk(tab) == "Filed: Re Anatomy challenges Re Brims. 1 toppled, 2 revived."
}

test "a loop leaves its rulings undecided" {
  tab = open_tab("/")
  add(tab, "Crumb v. Crown", "Re Drizzle")
  expect stamps(tab) == "Undecided Undecided Undecided Undecided Stands"
  expect clerk(tab) == "Filed: Crumb v. Crown challenges Re Drizzle. 4 cast into doubt."
}

test "an appeal that's out of order is refused with the reason, and isn't counted" {
  tab = open_tab("/")
  add(tab, "Re Jack Frost", "Goose v. Hatter")
  expect clerk(tab).starts_with("Goose v. Hatter is under seal.")
  add(tab, "Crumb v. Crown", "Re Poultry")
  expect clerk(tab).starts_with("That challenge has already been made.")
  redirect(tab, "Crumb v. Crown", "Re Poultry", "Crumb v. Crown")
  expect clerk(tab).starts_with("A ruling may not challenge itself.")
  expect tab.count(css(".arrow")) == 3 and tab.is_disabled("Undo")
}

test "only a challenge to an unsealed ruling has a knob" {
  tab = open_tab("/")
  expect tab.count(css(".knob")) == 1
  expect tab.is_visible("Redirect: Crumb v. Crown challenges Re Poultry")
}

test "what's picked up can be put back" {
  tab = open_tab("/")
  add(tab, "Re Drizzle", "Re Drizzle")
  expect tab.count(css("[aria-pressed=true]")) == 0
  tab.click("Re Drizzle")
  tab.point_at(css(".bare-cloth"), 5.0, 5.0)
  tab.pointer_down()
  tab.pointer_up()
  expect tab.count(css("[aria-pressed=true]")) == 0
  redirect(tab, "Crumb v. Crown", "Re Poultry", "Re Poultry")
  expect tab.count(css("[aria-pressed=true]")) == 0 and tab.is_disabled("Undo")
}

test "a second press on a knob puts its challenge back" {
  tab = open_tab("/?case=6")
  tab.click("Redirect: Re Wading challenges Re Cargo")
  expect clerk(tab) == "Which ruling shall Re Wading challenge instead of Re Cargo?"
  wait(1s)
  tab.click("Redirect: Re Wading challenges Re Cargo")
  expect filings(tab) == "0"
    and clerk(tab) == "The court is in session. It can be done in 2 filings."
}

test "an appeal can be undone and redone, and so can starting over" {
  tab = open_tab("/")
  add(tab, "Re Jack Frost", "Re Poultry")
  tab.click("Undo")
  expect stamps(tab) == "Fallen Stands Fallen Stands Stands" and tab.count(css(".arrow")) == 3
  tab.click("Redo")
  expect has_arrow(tab, "Re Jack Frost", "Re Poultry")
  tab.click("Start over")
  expect tab.count(css(".arrow")) == 3
  tab.click("Undo")
  expect has_arrow(tab, "Re Jack Frost", "Re Poultry")
}

test "undoing an appeal lets go of its arrow" {
  tab = open_tab("/")
  add(tab, "Re Jack Frost", "Re Poultry")
  tab.click("Redirect: Re Jack Frost challenges Re Poultry")
  tab.click("Undo")
  tab.click("Re Drizzle")
  expect clerk(tab) == "Which ruling shall Re Drizzle challenge?"
}

test "a card tells a screen reader its verdict and its challengers" {
  tab = open_tab("/")
  expect tab.attribute("Goose v. Hatter", "aria-description")
    == "1903: A goose may own a hat. Fallen. Challengers: Re Poultry. Under seal, and must stand."
}

test "a card tells a screen reader of several challengers, or of none" {
  tab = open_tab("/?case=8")
  expect tab.attribute("Re Receipts", "aria-description")
    == "1942: It isn't plunder if you leave a receipt. Fallen. Challengers: Re Honk, Re Quills. Under seal, and must stand."
  expect tab.attribute("Re Quills", "aria-description")
    == "1971: No goose may sign with its own feather. Stands. Challengers: none."
}

test "a new arrow is drawn between its two cards, with its head at the one that's challenged" {
  tab = open_tab("/")
  add(tab, "Re Jack Frost", "Re Poultry")
  (from, to) = (tab.bounding_box("Re Jack Frost"), tab.bounding_box("Re Poultry"))
  arrow = `.arrow[data-challenge="Re Jack Frost → Re Poultry"]`
  (shaft, head) = (tab.bounding_box(css("{arrow} .shaft")), tab.bounding_box(css("{arrow} .head")))
  expect around(shaft).overlaps(from) and around(head).overlaps(to)
  expect not around(head).overlaps(from)
  expect around(head).overlaps(tab.bounding_box("Redirect: Re Jack Frost challenges Re Poultry"))

  // An arrow looks live or spent according to the ruling that it comes from.
  wait(3s)
  expect tab.count(css(".arrow.stands")) == 2 and tab.count(css("{arrow}.stands")) == 1
}

fn around(box: BoundingBox) -> BoundingBox {
  BoundingBox {
    x: box.x - 15.0,
    y: box.y - 15.0,
    width: box.width + 30.0,
    height: box.height + 30.0,
  }
}

test "on a phone, a new knob doesn't cover the middle of an old one" {
  case = circuit_case(54)
  tab = open_tab("/?circuit=54")
  tab.resize(390, 800)
  press_appeal(tab, case, Appeal.add(4, 3))
  expect has_arrow(tab, case.name_of(4), case.name_of(3))
  knobs = tab.bounding_boxes(css(".knob"))
  for knob in knobs {
    Point { x, y } = middle_of(knob)
    expect knobs.count(other => other.overlaps(BoundingBox { x, y, width: 0.1, height: 0.1 })) == 1
  }
}

test "the clerk doesn't send the player after challengers that a sealed ruling doesn't have" {
  tab = open_tab("/?case=2")
  add(tab, "Re Brims", "Re Anatomy")
  expect clerk(tab).starts_with("Re Anatomy is under seal")
  expect not clerk(tab).contains("Go after")
}

// The corners of an arrow's shaft, in the window's pixels.
fn shaft_on_screen(tab: BrowserTab, label: Str) -> List<Point> {
  chart = tab.bounding_box(css("main .chart"))
  path =
    tab.attribute(css("main .arrow[data-challenge=\"{label}\"] .shaft"), "d") else panic("no path")
  corners_of(path).map(corner => {
    corner.times(chart.width / Layout.wide.width()).plus(Point { x: chart.x, y: chart.y })
  })
}

test "in case 10, the arrow to Re Millennium doesn't touch the knob that it passes" {
  tab = open_tab("/?case=10")
  tab.resize(1366, 768)
  play_model_answer(tab, written_cases[9])
  tab.click("Back to the chart")
  knob = tab.bounding_box("Redirect: Re Everything challenges Re Re Error")
  middle = middle_of(knob)
  expect gap_to(shaft_on_screen(tab, "Re Everything → Re Re Error"), middle) < 1.0

  // The arrow is 4 pixels wide, and has to miss the whole button.
  expect gap_to(shaft_on_screen(tab, "Re Turnip → Re Millennium"), middle) > knob.width / 2.0 + 2.0
}

test "on a phone, a knob that slides to the chart's edge doesn't make the page scroll sideways" {
  set_time_limit(120s)
  case = written_cases[9]
  adds = open_appeals(case.open_hearing()).filter(appeal => appeal.instead_of is none)
  tab = open_blank_tab()
  tab.resize(390, 760)
  resume_with(tab, :written(10), adds)
  expect tab.bounding_boxes(css(".knob")).any(knob => knob.x + knob.width > 391.0)
  expect tab.bounding_boxes(css(".tack"))
    .all(tack => tack.x >= 0.0 and tack.x + tack.width <= 390.0)
  expect not tab.overflows_horizontally(css("html"))
}
