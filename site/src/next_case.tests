// Where the opinion's "Next case" leads. address.tests has how the page is scrolled when it does.
import clock { FakeClock }
import test_tabs { BrowserTab, css, open_blank_tab, open_tab, role, wait }
import time
import ./circuit { CircuitNumber, circuit_case }
import ./docket { written_cases }
import ./helpers { add, case_shown, play_model_answer }

with test_tabs

test "a win leads on to the next case, which starts clean" {
  tab = open_tab("/")
  play_model_answer(tab, written_cases[0])
  tab.click("Next case")
  expect case_shown(tab) == "Case 2 of 10" and tab.address() == "/?case=2"
  expect tab.texts(css(".tally dd")) == ["0", "1"] and tab.is_disabled("Undo")
  expect not tab.is_visible(role(:dialog))
  tab.back()
  expect case_shown(tab) == "Case 1 of 10"
  tab.forward()
  expect case_shown(tab) == "Case 2 of 10"
}

test "the last written case leads on to the circuit, whose wins aren't counted as hats" {
  tab = open_tab("/?case=10")
  play_model_answer(tab, written_cases[9])
  tab.click("Next case")
  expect case_shown(tab) == "Circuit case 1"
  play_model_answer(tab, circuit_case(1))
  tab.click("Next case")
  expect case_shown(tab) == "Circuit case 2" and tab.address() == "/?circuit=2"
  tab.click("Docket")
  expect tab.texts(css(".totals")) == ["1 of 10 hats, and 3 of 30 feathers"]
}

test "the last circuit case leads on to the first" {
  tab = open_tab("/?circuit=99999999")
  play_model_answer(tab, circuit_case(99_999_999))
  tab.click("Next case")
  expect case_shown(tab) == "Circuit case 1"
}

fn circuit_number(tab: BrowserTab) -> Int {
  case_shown(tab).strip_prefix("Circuit case ")?.to_int() else panic("this isn't a circuit case")
}

fn clock_at(moment: Str) -> FakeClock {
  FakeClock { ms: (time.parse(moment) else panic("this isn't a moment")).ms() }
}

fn win_case_of_8_january(tab: BrowserTab) {
  tab.visit("/?circuit=20270108")
  add(tab, "Re Snoring", "Re Swans")
  add(tab, "Re Knees", "Re Spelling")
  wait(6s)
}

test "the next case after today's isn't tomorrow's" with Clock = clock_at("2027-01-08T12:00:00Z") {
  tab = open_blank_tab()
  win_case_of_8_january(tab)
  tab.click("Next case")
  expect 1 <= circuit_number(tab) <= 99_999
}

test "the next case after yesterday's is today's" with Clock = clock_at("2027-01-09T12:00:00Z") {
  tab = open_blank_tab()
  win_case_of_8_january(tab)
  tab.click("Next case")
  expect circuit_number(tab) == 20270109
}

// Whether this is the case of a day that comes after `today`, which is written as 2027-01-08.
fn is_yet_to_come(number: Int, today: Str) -> Bool {
  digits = number.zero_pad(8)
  day = "{digits[..4]}-{digits[4..6]}-{digits[6..]}"
  time.Date.parse(day) is not none and day > today
}

const late_in_february = "2028-02-28T10:30:00Z"

test "only a day that's yet to come is skipped, in any zone"
    with Clock = clock_at(late_in_february) {
  set_time_limit(120s)
  (zone, today) = each(
    ("Pacific/Pago_Pago", "2028-02-27"),
    ("UTC", "2028-02-28"),
    ("Pacific/Kiritimati", "2028-02-29"),
  )
  number: CircuitNumber =
    each(1, 20280226, 20280227, 20280228, 20280229, 20280300, 20290228, 99991230)
  tab = open_blank_tab()
  tab.set_time_zone(zone)
  tab.visit("/?circuit={number}")
  play_model_answer(tab, circuit_case(number))
  tab.click("Next case")
  if is_yet_to_come(number + 1, today) {
    expect 1 <= circuit_number(tab) <= 99_999
  } else {
    expect circuit_number(tab) == number + 1
  }
}

test "an opinion that's read past midnight leads to the new day's case"
    with Clock = clock_at("2027-01-08T23:59:00Z") {
  tab = open_blank_tab()
  win_case_of_8_january(tab)
  expect tab.attribute("Next case", "href") != "?circuit=20270109"
  wait(1m)
  tab.click("Next case")
  expect circuit_number(tab) == 20270109
}
