import clock { FakeClock }
import test_tabs { BrowserTab, css, open_blank_tab, open_tab, role, wait }
import time
import ./circuit { CircuitNumber, circuit_case }
import ./helpers { add, entries, open_phone, play_model_answer, stamps, win_over_par }

with test_tabs

fn place(tab: BrowserTab) -> Text { tab.texts(css(".where")).join("") }

test "a win leads on to the next case, which starts clean" {
  tab = open_tab("/")
  play_model_answer(tab, written_cases[0])
  tab.click("Next case")
  expect place(tab) == "Case 2 of 10" and tab.address() == "/?case=2"
  expect tab.texts(css(".tally dd")) == ["0", "1"] and tab.is_disabled("Undo")
  expect not tab.is_visible(role(:dialog))
  tab.back()
  expect place(tab) == "Case 1 of 10"
  tab.forward()
  expect place(tab) == "Case 2 of 10"
}

test "the docket keeps the best win, and never a worse one" {
  tab = open_tab("/?case=1")
  win_over_par(tab)
  tab.click("Docket")
  expect tab.texts(css(".totals")) == ["1 of 10 hats, and 2 of 30 feathers"]
  expect tab.texts(css(".won small")) == ["Par 1, your best 2"]
  tab.reload()
  play_model_answer(tab, written_cases[0])
  tab.reload()
  win_over_par(tab)
  tab.click("Docket")
  expect tab.texts(css(".totals")) == ["1 of 10 hats, and 3 of 30 feathers"]
  expect tab.texts(css(".won small")) == ["Par 1, your best 1"]
}

test "two tabs keep each other's wins, and a new visit opens the first case that's left" {
  (first, second) = (open_tab("/"), open_tab("/?case=2"))
  play_model_answer(second, written_cases[1])
  play_model_answer(first, written_cases[0])
  expect place(first) == "Case 1 of 10"
  expect place(open_tab("/")) == "Case 3 of 10"
}

test "leaving a case in the middle of things leaves nothing behind" {
  tab = open_tab("/?case=10")
  add(tab, "Re Turnip", "Re Millennium")
  tab.click("Re Millennium")
  tab.click("Docket")
  tab.click(css(".peg", showing: "Bowler"))
  expect stamps(tab) == "Fallen Stands Fallen Stands Stands"
  expect tab.count(css("[aria-pressed=true]")) == 0 and not tab.is_visible(role(:dialog))
}

test "an address that names no case opens the first" {
  query =
    each("case=0", "case=11", "case=-1", "case=goose", "case=", "circuit=0", "circuit=100000000")
  expect place(open_tab("/?{query}")) == "Case 1 of 10"
}

test "an address that names both kinds of case opens the circuit's" {
  expect place(open_tab("/?case=3&circuit=2")) == "Circuit case 2"
}

test "once every hat is won, an address that names no case opens the first again" {
  set_time_limit(120s)
  tab = open_blank_tab()
  for at, case in written_cases {
    tab.visit("/?case={at + 1}")
    play_model_answer(tab, case)
  }

  tab.visit("/")
  expect place(tab) == "Case 1 of 10"
  tab.click("Docket")
  expect tab.texts(css(".totals")) == ["10 of 10 hats, and 30 of 30 feathers"]
}

test "the last written case leads on to the circuit, whose wins aren't counted as hats" {
  tab = open_tab("/?case=10")
  play_model_answer(tab, written_cases[9])
  tab.click("Next case")
  expect place(tab) == "Circuit case 1"
  play_model_answer(tab, circuit_case(1))
  tab.click("Next case")
  expect place(tab) == "Circuit case 2" and tab.address() == "/?circuit=2"
  tab.click("Docket")
  expect tab.texts(css(".totals")) == ["1 of 10 hats, and 3 of 30 feathers"]
}

test "the last circuit case leads on to the first" {
  tab = open_tab("/?circuit=99999999")
  play_model_answer(tab, circuit_case(99_999_999))
  tab.click("Next case")
  expect place(tab) == "Circuit case 1"
}

test "today's case goes by the date" {
  tab = open_tab("/")
  tab.click("Docket")
  tab.click("Today's case")
  digits = "{time.date(Clock.now())}".replace("-", "")
  expect place(tab) == "Circuit case {digits}"
}

test "wins are saved under the names that earlier visits used" {
  tab = open_tab("/?circuit=2")
  play_model_answer(tab, circuit_case(2))
  tab.visit("/?case=3")
  play_model_answer(tab, written_cases[2])
  expect tab.stored(:local, "overruled-again") == `{"fewest_filings":{"circuit 2":2,"top_hat":1}}`
  expect written_listings().map(listing => listing.key()).join(" ")
    == "bowler bonnet top_hat nightcap fez boater party_hat tricorn toque crown"
}

fn circuit_number(tab: BrowserTab) -> Int {
  place(tab).strip_prefix("Circuit case ")?.to_int() else panic("this isn't a circuit case")
}

fn clock_at(moment: Str) -> FakeClock {
  FakeClock { ms: (time.parse(moment) else panic("this isn't a moment")).ms() }
}

fn win_case_of_8_january(tab: BrowserTab) {
  tab.visit("/?circuit=20270108")
  add(tab, "Re Snoring", "Re Swans")
  add(tab, "Re Knees", "Re Spelling")
  wait(6s)
}

test "the next case after today's isn't tomorrow's" with Clock = clock_at("2027-01-08T12:00:00Z") {
  tab = open_blank_tab()
  win_case_of_8_january(tab)
  tab.click("Next case")
  expect 1 <= circuit_number(tab) <= 99_999
}

test "the next case after yesterday's is today's" with Clock = clock_at("2027-01-09T12:00:00Z") {
  tab = open_blank_tab()
  win_case_of_8_january(tab)
  tab.click("Next case")
  expect circuit_number(tab) == 20270109
}

// Whether this is the case of a day that comes after `today`, which is written as 2027-01-08.
fn is_yet_to_come(number: Int, today: Str) -> Bool {
  digits = number.zero_pad(8)
  day = "{digits[..4]}-{digits[4..6]}-{digits[6..]}"
  time.Date.parse(day) is not none and day > today
}

const late_in_february = "2028-02-28T10:30:00Z"

test "only a day that's yet to come is skipped, in any zone"
    with Clock = clock_at(late_in_february) {
  set_time_limit(120s)
  (zone, today) = each(
    ("Pacific/Pago_Pago", "2028-02-27"),
    ("UTC", "2028-02-28"),
    ("Pacific/Kiritimati", "2028-02-29"),
  )
  number: CircuitNumber =
    each(1, 20280226, 20280227, 20280228, 20280229, 20280300, 20290228, 99991230)
  tab = open_blank_tab()
  tab.set_time_zone(zone)
  tab.visit("/?circuit={number}")
  play_model_answer(tab, circuit_case(number))
  tab.click("Next case")
  if is_yet_to_come(number + 1, today) {
    expect 1 <= circuit_number(tab) <= 99_999
  } else {
    expect circuit_number(tab) == number + 1
  }
}

test "an opinion that's read past midnight leads to the new day's case"
    with Clock = clock_at("2027-01-08T23:59:00Z") {
  tab = open_blank_tab()
  win_case_of_8_january(tab)
  expect tab.attribute("Next case", "href") != "?circuit=20270109"
  wait(1m)
  tab.click("Next case")
  expect circuit_number(tab) == 20270109
}

fn scroll_of(tab: BrowserTab) -> F64 { -tab.bounding_box(css("body")).y }

test "on a phone, the next case opens at its top, and going back to the chart doesn't scroll" {
  set_time_limit(120s)
  ((width, height), is_resumed) = (each((390, 700), (320, 568)), each(false, true))
  tab = open_phone("/?case=2", width, height)
  if is_resumed { add(tab, "Re Neck Tax", "Re Brims") }
  tab.visit("/?case=1")
  add(tab, "Re Jack Frost", "Re Drizzle")
  scroll = scroll_of(tab)
  expect scroll > 200.0
  wait(4s)
  tab.tap("Back to the chart")
  wait(1s)
  expect scroll_of(tab) == scroll
  tab.tap("Opinion")
  wait(1s)
  tab.tap("Next case")
  wait(1s)
  expect scroll_of(tab) == 0.0
  title = tab.bounding_box(css("h2", text: "The Bonnet and the Scarf"))
  expect title.y > 0.0 and title.y + title.height < tab.bounding_box(css(".desk")).y
  expect entries(tab).join("")
    == (if is_resumed { "1. Re Neck Tax challenges Re Brims" } else { "" })
}

fn expect_to_open_at_top(tab: BrowserTab, link: Str, is_by_keyboard: Bool) {
  before = tab.address()
  expect scroll_of(tab) > 0.0
  if is_by_keyboard { tab.press_in(link, "enter") } else { tab.tap(link) }
  wait(1s)
  expect tab.address() != before and scroll_of(tab) == 0.0
}

test "every link to another case opens it at its top, wherever the page was scrolled" {
  set_time_limit(120s)
  ((width, height), is_by_keyboard) = (each((360, 640), (844, 390), (1100, 500)), each(false, true))
  tab = open_phone("/?case=9", width, height)
  for case in [written_cases[8], written_cases[9], circuit_case(1)] {
    tab.scroll_by(css("html"), 0.0, 5000.0)
    play_model_answer(tab, case)
    expect_to_open_at_top(tab, "Next case", is_by_keyboard)
  }

  for link in [css(".peg", showing: "Nightcap"), "Today's case", "Any case"] {
    // Any farther, and the docket's button would be out of sight.
    tab.scroll_by(css("html"), 0.0, 5.0)
    wait(1s)
    tab.tap("Docket")
    wait(1s)
    expect_to_open_at_top(tab, link, is_by_keyboard)
  }
}

test "the browser's Back returns to where the earlier case was scrolled" {
  tab = open_phone("/?case=1", 390, 700)
  add(tab, "Re Jack Frost", "Re Drizzle")
  scroll = scroll_of(tab)
  wait(4s)
  tab.tap("Next case")
  wait(1s)
  tab.back()
  wait(1s)
  expect scroll > 200.0 and scroll_of(tab) == scroll
}
