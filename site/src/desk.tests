import test_tabs { BrowserTab, css, wait }
import ./helpers { add, entries, middle_of, open_phone, tap_at }

with test_tabs

fn win_over_par(tab: BrowserTab) {
  add(tab, "Re Jack Frost", "Re Poultry")
  add(tab, "Re Jack Frost", "Re Drizzle")
  wait(4s)
  tab.click("Back to the chart")
  wait(1s)
}

test "on a phone, two taps in one place undo a win over par, and two more restore it" {
  set_time_limit(120s)
  tab = open_phone("/?case=1", each(320, 360, 390, 412), 700)
  win_over_par(tab)
  for (button, left) in [("Undo", 0), ("Redo", 2)] {
    place = middle_of(tab.bounding_box(button))
    for _ in 0..2 {
      tap_at(tab, css(".desk"), place)
      wait(1s)
    }

    expect entries(tab).size == left
    wait(4s)
    expect middle_of(tab.bounding_box(button)) == place
  }

  expect tab.is_visible("Opinion") and not tab.overflows_horizontally(css("html"))
}
