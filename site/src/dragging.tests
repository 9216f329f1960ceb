import test_tabs { BrowserTab, open_blank_tab, css, open_tab, wait }
import ./helpers { add, clerk, has_arrow, middle_of }

with test_tabs

fn carry(tab: BrowserTab, from: Str, to: Str) {
  tab.point_at(from, 10.0, 10.0)
  tab.pointer_down()
  tab.point_at(to, 20.0, 20.0)
}

fn expect_nothing_happened(tab: BrowserTab) {
  expect tab.is_disabled("Undo")
  expect tab.count(css("[aria-pressed=true]")) == 0 and tab.count(css(".in-hand")) == 0
}

test "dragging one card to another adds a challenge, and leaves nothing in hand" {
  tab = open_tab("/")
  carry(tab, "Re Jack Frost", "Re Poultry")
  expect tab.count(css(".in-hand")) == 1
  expect tab.texts(css(".aimed .name")) == ["Re Poultry"]
  tab.pointer_up()
  expect has_arrow(tab, "Re Jack Frost", "Re Poultry")
  expect tab.count(css("[aria-pressed=true]")) == 0 and tab.count(css(".in-hand")) == 0
  tab.click("Re Drizzle")
  expect clerk(tab) == "Which ruling shall Re Drizzle challenge?"
}

test "dragging a knob redirects its challenge" {
  tab = open_tab("/")
  carry(tab, "Redirect: Crumb v. Crown challenges Re Poultry", "Re Jack Frost")
  tab.pointer_up()
  expect has_arrow(tab, "Crumb v. Crown", "Re Jack Frost")
  expect not has_arrow(tab, "Crumb v. Crown", "Re Poultry")
}

test "a drag that ends off the cards, or back where it began, files nothing" {
  tab = open_tab("/")
  carry(tab, "Re Jack Frost", css("h1"))
  tab.pointer_up()
  expect_nothing_happened(tab)
  carry(tab, "Re Jack Frost", "Re Poultry")
  tab.point_at("Re Jack Frost", 30.0, 30.0)
  tab.pointer_up()
  expect_nothing_happened(tab)
}

test "a click that slips a little is still a click" {
  tab = open_tab("/")
  tab.point_at("Re Drizzle", 30.0, 30.0)
  tab.pointer_down()
  tab.point_at("Re Drizzle", 34.0, 32.0)
  tab.pointer_up()
  expect clerk(tab) == "Which ruling shall Re Drizzle challenge?"
}

test "the keyboard works straight after a drag" {
  tab = open_tab("/")
  carry(tab, "Re Jack Frost", css("h1"))
  tab.pointer_up()
  tab.press_in("Re Jack Frost", "enter")
  tab.press_in("Re Poultry", "enter")
  expect has_arrow(tab, "Re Jack Frost", "Re Poultry")
}

test "a finger's drag files an appeal, unless the browser cancels it" {
  tab = open_blank_tab()
  tab.add_touch_screen()
  tab.visit("/")
  tab.finger_down("Re Jack Frost", 20.0, 20.0)
  tab.finger_move("Re Poultry", 20.0, 20.0)
  tab.cancel_touch()
  expect_nothing_happened(tab)
  tab.finger_down("Re Jack Frost", 20.0, 20.0)
  tab.finger_move("Re Poultry", 20.0, 20.0)
  tab.finger_up()
  expect has_arrow(tab, "Re Jack Frost", "Re Poultry")
}

test "a second finger calls off the first one's drag" {
  tab = open_blank_tab()
  tab.add_touch_screen()
  tab.visit("/")
  tab.finger_down("Re Jack Frost", 20.0, 20.0)
  tab.finger_move("Re Poultry", 20.0, 20.0)
  tab.finger_down("Re Drizzle", 20.0, 20.0, finger: 2)
  tab.finger_up()
  expect_nothing_happened(tab)
}

// Where the middle of something is, measured from the corner of what lies over it.
fn offset_in(tab: BrowserTab, cover: Str, target: Str) -> (F64, F64) {
  (outer, middle) = (tab.bounding_box(cover), middle_of(tab.bounding_box(target)))
  (middle.x - outer.x, middle.y - outer.y)
}

test "a press that began before the opinion opened can't file an appeal behind it" {
  tab = open_tab("/")
  add(tab, "Re Jack Frost", "Re Drizzle")
  tab.point_at("Re Poultry", 20.0, 20.0)
  tab.pointer_down()
  wait(5s)
  (x, y) = offset_in(tab, css("dialog"), css("main .ruling", showing: "Re Jack Frost"))
  tab.point_at(css("dialog"), x, y)
  tab.pointer_up()
  expect tab.is_visible("Petition granted")
  expect not has_arrow(tab, "Re Poultry", "Re Jack Frost")
}

type Interruption = opinion | undo
type Ending = mouse_carries_on | mouse_lifts_first | finger_carries_on

// This reaches the place even when the opinion lies over it.
fn move_over(tab: BrowserTab, ruling: Str, is_finger: Bool) {
  top = css(if tab.is_visible("Petition granted") { "dialog" } else { "main .chart" })
  (x, y) = offset_in(tab, top, css("main .ruling", showing: ruling))
  if is_finger { tab.finger_move(top, x, y) } else { tab.point_at(top, x, y) }
}

test "a press that the game has overtaken files nothing and picks nothing up, however it ends" {
  set_time_limit(120s)
  handle = each("Re Poultry", "Redirect: Re Jack Frost challenges Re Drizzle")
  (is_drag, interruption, ending) = (each(false, true), each(Interruption.all), each(Ending.all))
  is_finger = ending == :finger_carries_on
  tab = open_blank_tab()
  if is_finger { tab.add_touch_screen() }
  tab.visit("/")
  add(tab, "Re Jack Frost", "Re Drizzle")
  if is_finger {
    tab.finger_down(handle, 14.0, 14.0)
  } else {
    tab.point_at(handle, 14.0, 14.0)
    tab.pointer_down()
  }

  if is_drag { move_over(tab, "Goose v. Hatter", is_finger) }
  match interruption {
    :opinion => wait(5s)
    :undo => tab.press("ctrl+z")
  }

  before = (clerk(tab), tab.texts(css(".tally dd")))
  if ending == :mouse_lifts_first {
    tab.pointer_up()
    if interruption == :opinion { tab.press("escape") }
  }

  move_over(tab, "Re Jack Frost", is_finger)
  if ending == :mouse_carries_on { tab.pointer_up() }
  if is_finger { tab.finger_up() }
  expect (clerk(tab), tab.texts(css(".tally dd"))) == before
  expect tab.count(css("[aria-pressed=true]")) == 0
}

test "a drag that's dropped on the clerk's desk files nothing against the card beneath it" {
  tab = open_tab("/?case=10")
  tab.resize(900, 600)
  tab.point_at("Re Species", 20.0, 20.0)
  tab.pointer_down()
  (x, y) = offset_in(tab, css(".desk"), "Re Regalia")
  expect y > 0.0
  tab.point_at(css(".desk"), x, y)
  tab.pointer_up()
  expect_nothing_happened(tab)
}

test "a drag aims at a card just when the pointer is on a part that can be seen" {
  set_time_limit(120s)
  (width, height, scroll) = each((390, 780, 0.0), (390, 560, 230.0), (844, 390, 200.0))
  tab = open_tab("/?case=10")
  tab.resize(width, height)
  tab.scroll_by(css("html"), 0.0, scroll)
  wait(1s)
  (desk, whole) = (tab.bounding_box(css(".desk")), tab.bounding_box(css("body")))
  knobs = tab.bounding_boxes(css(".knob"))
  knob = knobs.first_where(it => 0.0 < it.y < desk.y - it.height) else panic("no knob is in sight")
  var seen = 0, unseen = 0
  for card in tab.bounding_boxes(css(".ruling")) {
    Point { x, y } = middle_of(card)

    // A test's pointer can't leave the window.
    if not (0.0 <= y < F64(height)) { continue }
    tab.point_at(css("body"), knob.x + 14.0 - whole.x, knob.y + 14.0 - whole.y)
    tab.pointer_down()
    tab.point_at(css("body"), x - whole.x, y - whole.y)
    is_in_sight = y < desk.y
    if is_in_sight { seen += 1 } else { unseen += 1 }
    expect tab.count(css(".aimed")) == (if is_in_sight { 1 } else { 0 })
    if is_in_sight { tab.press("escape") }
    tab.pointer_up()
    expect_nothing_happened(tab)
  }

  expect seen > 0 and unseen > 0
}

test "taps go on working after a drag, and after a filing" {
  tab = open_blank_tab()
  tab.add_touch_screen()
  tab.visit("/")
  tab.finger_down("Re Jack Frost", 20.0, 20.0)
  tab.finger_move("Re Poultry", 20.0, 20.0)
  tab.finger_up()
  for target in ["Re Drizzle", "Re Poultry", "Re Poultry", "Re Jack Frost"] { tab.tap(target) }
  expect has_arrow(tab, "Re Drizzle", "Re Poultry")
    and has_arrow(tab, "Re Poultry", "Re Jack Frost")
}
