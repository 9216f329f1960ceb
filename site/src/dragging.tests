import test_tabs { BrowserTab, open_blank_tab, css, open_tab, wait }
import ./helpers { add, clerk, has_arrow }

with test_tabs

fn carry(tab: BrowserTab, from: Str, to: Str) {
  tab.point_at(from, 10.0, 10.0)
  tab.pointer_down()
  tab.point_at(to, 20.0, 20.0)
}

fn expect_nothing_happened(tab: BrowserTab) {
  expect tab.is_disabled("Undo")
  expect tab.count(css("[aria-pressed=true]")) == 0 and tab.count(css(".in-hand")) == 0
}

test "dragging one card to another adds a challenge, and leaves nothing in hand" {
  tab = open_tab("/")
  carry(tab, "Re Jack Frost", "Re Poultry")
  expect tab.count(css(".in-hand")) == 1
  expect tab.texts(css(".aimed .name")) == ["Re Poultry"]
  tab.pointer_up()
  expect has_arrow(tab, "Re Jack Frost", "Re Poultry")
  expect tab.count(css("[aria-pressed=true]")) == 0 and tab.count(css(".in-hand")) == 0
  tab.click("Re Drizzle")
  expect clerk(tab) == "Which ruling shall Re Drizzle challenge?"
}

test "dragging a knob redirects its challenge" {
  tab = open_tab("/")
  carry(tab, "Redirect: Crumb v. Crown challenges Re Poultry", "Re Jack Frost")
  tab.pointer_up()
  expect has_arrow(tab, "Crumb v. Crown", "Re Jack Frost")
  expect not has_arrow(tab, "Crumb v. Crown", "Re Poultry")
}

test "a drag that ends off the cards, or back where it began, files nothing" {
  tab = open_tab("/")
  carry(tab, "Re Jack Frost", css("h1"))
  tab.pointer_up()
  expect_nothing_happened(tab)
  carry(tab, "Re Jack Frost", "Re Poultry")
  tab.point_at("Re Jack Frost", 30.0, 30.0)
  tab.pointer_up()
  expect_nothing_happened(tab)
}

test "a click that slips a little is still a click" {
  tab = open_tab("/")
  tab.point_at("Re Drizzle", 30.0, 30.0)
  tab.pointer_down()
  tab.point_at("Re Drizzle", 34.0, 32.0)
  tab.pointer_up()
  expect clerk(tab) == "Which ruling shall Re Drizzle challenge?"
}

test "the keyboard works straight after a drag" {
  tab = open_tab("/")
  carry(tab, "Re Jack Frost", css("h1"))
  tab.pointer_up()
  tab.press_in("Re Jack Frost", "enter")
  tab.press_in("Re Poultry", "enter")
  expect has_arrow(tab, "Re Jack Frost", "Re Poultry")
}

test "a finger's drag files an appeal, unless the browser cancels it" {
  tab = open_blank_tab()
  tab.add_touch_screen()
  tab.visit("/")
  tab.finger_down("Re Jack Frost", 20.0, 20.0)
  tab.finger_move("Re Poultry", 20.0, 20.0)
  tab.cancel_touch()
  expect_nothing_happened(tab)
  tab.finger_down("Re Jack Frost", 20.0, 20.0)
  tab.finger_move("Re Poultry", 20.0, 20.0)
  tab.finger_up()
  expect has_arrow(tab, "Re Jack Frost", "Re Poultry")
}

test "a second finger calls off the first one's drag" {
  tab = open_blank_tab()
  tab.add_touch_screen()
  tab.visit("/")
  tab.finger_down("Re Jack Frost", 20.0, 20.0)
  tab.finger_move("Re Poultry", 20.0, 20.0)
  tab.finger_down("Re Drizzle", 20.0, 20.0, finger: 2)
  tab.finger_up()
  expect_nothing_happened(tab)
}

// Where the middle of something is, measured from the corner of what lies over it.
fn offset_in(tab: BrowserTab, cover: Str, target: Str) -> (F64, F64) {
  (outer, inner) = (tab.bounding_box(cover), tab.bounding_box(target))
  (inner.x + inner.width / 2.0 - outer.x, inner.y + inner.height / 2.0 - outer.y)
}

test "a press that began before the opinion opened can't file an appeal behind it" {
  tab = open_tab("/")
  add(tab, "Re Jack Frost", "Re Drizzle")
  tab.point_at("Re Poultry", 20.0, 20.0)
  tab.pointer_down()
  wait(5s)
  (x, y) = offset_in(tab, css("dialog"), css("main .ruling", showing: "Re Jack Frost"))
  tab.point_at(css("dialog"), x, y)
  tab.pointer_up()
  expect tab.is_visible("Petition granted")
  expect not has_arrow(tab, "Re Poultry", "Re Jack Frost")
}
