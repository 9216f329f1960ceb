import test_tabs { BrowserTab, css, wait }
import ./helpers { clerk, entries, middle_of, open_phone, tap_at }

with test_tabs

// Case 7, with a blue knob close beside a brass one.
fn open_two_close_knobs(width: Int) -> BrowserTab {
  tab = open_phone("/?case=7", width, 700)
  for ruling in ["Re Cake", "Re Eggs"] { tab.tap(ruling) }
  wait(6s)
  tab
}

test "on a phone, a tap on a brass knob takes its challenge, though a blue one is close by" {
  set_time_limit(120s)
  tab = open_two_close_knobs(each(320, 360, 390))
  knob = tab.bounding_box("Redirect: Re Hatching challenges Re Birthdays")
  slip = each(Point { x: 0.0, y: 0.0 }, Point { x: -2.0, y: 2.0 })
  tap_at(tab, css(".chart"), middle_of(knob).plus(slip))
  expect clerk(tab) == "Which ruling shall Re Hatching challenge instead of Re Birthdays?"
  tab.tap("Re Legs")
  expect entries(tab) == [
    "1. Re Cake challenges Re Eggs",
    "2. Re Hatching challenges Re Legs instead of Re Birthdays",
  ]
}

test "on a phone, a tap on that blue knob takes its own challenge" {
  set_time_limit(120s)
  tab = open_two_close_knobs(each(320, 360, 390))
  tap_at(tab, css(".chart"), middle_of(tab.bounding_box(css(".knob.filed"))))
  expect clerk(tab) == "Which ruling shall Re Cake challenge instead of Re Eggs?"
}
