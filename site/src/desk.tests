import test_tabs { BoundingBox, BrowserTab, css, open_tab, wait }
import ./appeals { Appeal }
import ./docket { written_cases }
import ./helpers {
  clerk, entries, expect_desk_in_sight, middle_of, open_for_long_explanation, open_phone,
  play_model_answer, press_appeal, tap_at, win_over_par,
}

with test_tabs

test "on a phone, two taps in one place undo a win over par, and two more restore it" {
  set_time_limit(120s)
  tab = open_phone("/?case=1", each(320, 360, 390, 412), 700)
  win_over_par(tab)
  places = undo_and_redo(tab)
  for (button, left) in [("Undo", 0), ("Redo", 2)] {
    place = middle_of(tab.bounding_box(button))
    for _ in 0..2 {
      tap_at(tab, css(".desk"), place)
      wait(1s)
    }

    expect entries(tab).size == left
    wait(4s)
    expect_in_place(tab, places)
  }

  expect tab.is_visible("Opinion")
}

// The desk has another layout from each of these widths.
const widths = [320, 400, 700, 1000, 1100, 1700]

fn undo_and_redo(tab: BrowserTab) -> List<BoundingBox> {
  [tab.bounding_box("Undo"), tab.bounding_box("Redo")]
}

// Scrolling goes by whole pixels, so the desk can be a fraction off at the foot of the page.
fn expect_in_place(tab: BrowserTab, places: [BoundingBox]) {
  for at, box in undo_and_redo(tab) {
    expect box == BoundingBox { ..places[at], y: box.y } and (box.y - places[at].y).abs() < 1.0
  }

  expect not tab.overflows_horizontally(css("html, .desk, .desk div, .desk button"))
}

test "Undo and Redo stay where they are, as a win is made, taken back and restored" {
  set_time_limit(120s)
  case = written_cases[9]
  tab = open_tab("/?case=10")
  tab.resize(each(widths), 700)
  places = undo_and_redo(tab)
  detour = [Appeal.redirect(5, 3, 4), Appeal.redirect(5, 4, 3)]
  for is_over_par in [false, true] {
    if is_over_par {
      tab.press_in("Start over", "enter")
      for appeal in detour { press_appeal(tab, case, appeal) }
    }

    play_model_answer(tab, case)
    tab.press("escape")
    expect tab.is_visible("Opinion") and tab.is_visible("Hint") == is_over_par
    expect_in_place(tab, places)
    for button in ["Undo", "Hint", "Redo"] {
      tab.press_in(button, "enter")
      expect_in_place(tab, places)
      wait(6s)
      expect_in_place(tab, places)
    }
  }
}

test "Undo and Redo stay where they are when a very long explanation comes and goes" {
  set_time_limit(120s)
  tab = open_for_long_explanation(each(widths), 700)
  places = undo_and_redo(tab)
  for button in ["Undo", "Redo"] {
    tab.press("w")
    tab.press_in("Re Millennium", "enter")
    expect clerk(tab).size > 200
    expect_in_place(tab, places)
    tab.press_in(button, "enter")
    expect_in_place(tab, places)
  }
}

test "the desk has room for all six buttons of a case that's won over par" {
  set_time_limit(120s)
  tab = open_tab("/?case=1")
  win_over_par(tab)
  tab.press("w")
  expect tab.count(css(".desk button")) == 6
  for width in [320, 400, 700, 1000, 1100, 1700] {
    tab.resize(width, 640)
    expect_desk_in_sight(tab, width, 640)
  }
}
