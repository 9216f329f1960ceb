import test_tabs { BrowserTab, css, open_blank_tab, open_tab, wait }
import ./circuit { circuit_case }
import ./docket { written_cases }
import ./helpers { add, case_shown, entries, open_phone, play_model_answer }

with test_tabs

test "an address that names no case opens the first" {
  query =
    each("case=0", "case=11", "case=-1", "case=goose", "case=", "circuit=0", "circuit=100000000")
  expect case_shown(open_tab("/?{query}")) == "Case 1 of 10"
}

test "an address that names both kinds of case opens the circuit's" {
  expect case_shown(open_tab("/?case=3&circuit=2")) == "Circuit case 2"
}

test "once every hat is won, an address that names no case opens the first again" {
  set_time_limit(120s)
  tab = open_blank_tab()
  for at, case in written_cases {
    tab.visit("/?case={at + 1}")
    play_model_answer(tab, case)
  }

  tab.visit("/")
  expect case_shown(tab) == "Case 1 of 10"
  tab.click("Docket")
  expect tab.texts(css(".totals")) == ["10 of 10 hats, and 30 of 30 feathers"]
}

fn scroll_of(tab: BrowserTab) -> F64 { -tab.bounding_box(css("body")).y }

test "on a phone, the next case opens at its top, and going back to the chart doesn't scroll" {
  set_time_limit(120s)
  ((width, height), is_resumed) = (each((390, 700), (320, 568)), each(false, true))
  tab = open_phone("/?case=2", width, height)
  if is_resumed { add(tab, "Re Neck Tax", "Re Brims") }
  tab.visit("/?case=1")
  add(tab, "Re Jack Frost", "Re Drizzle")
  scroll = scroll_of(tab)
  expect scroll > 200.0
  wait(4s)
  tab.tap("Back to the chart")
  wait(1s)
  expect scroll_of(tab) == scroll
  tab.tap("Opinion")
  wait(1s)
  tab.tap("Next case")
  wait(1s)
  expect scroll_of(tab) == 0.0
  title = tab.bounding_box(css("h2", text: "The Bonnet and the Scarf"))
  expect title.y > 0.0 and title.y + title.height < tab.bounding_box(css(".desk")).y
  expect entries(tab).join("")
    == (if is_resumed { "1. Re Neck Tax challenges Re Brims" } else { "" })
}

fn expect_to_open_at_top(tab: BrowserTab, link: Str, is_by_keyboard: Bool) {
  before = tab.address()
  expect scroll_of(tab) > 0.0
  if is_by_keyboard { tab.press_in(link, "enter") } else { tab.tap(link) }
  wait(1s)
  expect tab.address() != before and scroll_of(tab) == 0.0
}

test "every link to another case opens it at its top, wherever the page was scrolled" {
  set_time_limit(120s)
  ((width, height), is_by_keyboard) = (each((360, 640), (844, 390), (1100, 500)), each(false, true))
  tab = open_phone("/?case=9", width, height)
  for case in [written_cases[8], written_cases[9], circuit_case(1)] {
    tab.scroll_by(css("html"), 0.0, 5000.0)
    play_model_answer(tab, case)
    expect_to_open_at_top(tab, "Next case", is_by_keyboard)
  }

  for link in [css(".peg", showing: "Nightcap"), "Today's case", "Any case"] {
    // Any farther, and the docket's button would be out of sight.
    tab.scroll_by(css("html"), 0.0, 5.0)
    wait(1s)
    tab.tap("Docket")
    wait(1s)
    expect_to_open_at_top(tab, link, is_by_keyboard)
  }
}

test "the browser's Back returns to where the earlier case was scrolled" {
  tab = open_phone("/?case=1", 390, 700)
  add(tab, "Re Jack Frost", "Re Drizzle")
  scroll = scroll_of(tab)
  wait(4s)
  tab.tap("Next case")
  wait(1s)
  tab.back()
  wait(1s)
  expect scroll > 200.0 and scroll_of(tab) == scroll
}
