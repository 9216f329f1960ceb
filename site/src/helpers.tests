import test_tabs { BoundingBox, BrowserTab, css, open_blank_tab, wait }
import ./appeals { Appeal, Hearing }
import ./board { Board, Challenge }
import ./cases { Case }
import ./geometry { Line, Point }
import ./search { open_appeals, shortest_win }

// There are few enough of these that generated challenges often meet and form loops.
pub type Few = Int where 0 <= it < 6

// A board of six rulings, with those of the pairs that can be challenges.
pub fn board_from(pairs: [(Few, Few)]) -> Board {
  var board = Board(6)
  for (from, to) in pairs {
    challenge = Challenge { from, to }
    if from != to and not board.has(challenge) { board.add(challenge) }
  }

  board
}

// What every case has to be, whether it was written or generated.
pub fn expect_fair(case: Case) {
  var hearing = case.open_hearing()
  expect case.par() >= 1 and shortest_win(hearing, case.par() - 1) is none
  for appeal in case.model_answer { hearing.file(appeal) }
  expect hearing.is_won()

  // The petition asks about each of its rulings once.
  expect Set.of(case.petition.requests.map(it => it.ruling)).size == case.petition.requests.size

  // No two rulings share a name, or a place on the chart.
  expect Set.of(case.rulings.map(ruling => ruling.name)).size == case.board.size
  expect Set.of(case.rulings.map(ruling => (ruling.era(), ruling.court))).size == case.board.size
}

// The verdict that's stamped on each card, in the order of the rulings' years, once any change
// has finished spreading.
pub fn stamps(tab: BrowserTab) -> Text {
  wait(6s)
  stamps_now(tab)
}

pub fn stamps_now(tab: BrowserTab) -> Text { tab.texts(css("main .stamp")).join(" ") }

pub fn has_arrow(tab: BrowserTab, from: Str, to: Str) -> Bool {
  tab.count(css("main .arrow[data-challenge=\"{from} → {to}\"]")) == 1
}

// The arrows that stand out because the others have faded, in alphabetical order.
pub fn picked_out(tab: BrowserTab) -> List<Text> {
  if tab.count(css("main .arrow.faded")) == 0 { return [] }
  var labels = List<Text>()
  for at in 1..=tab.count(css("main .arrow")) {
    // The axes come first.
    arrow = css("main .arrow:not(.faded):nth-child({at + 1})")
    if tab.count(arrow) == 1 { labels.push(tab.attribute(arrow, "data-challenge") else "") }
  }

  labels.sorted()
}

pub fn add(tab: BrowserTab, from: Str, to: Str) {
  tab.click(from)
  tab.click(to)
}

pub fn redirect(tab: BrowserTab, from: Str, instead_of: Str, to: Str) {
  tab.click("Redirect: {from} challenges {instead_of}")
  tab.click(to)
}

pub fn clerk(tab: BrowserTab) -> Text { tab.texts(css(".remark")).join("") }

pub fn filings(tab: BrowserTab) -> Text { tab.texts(css(".tally dd"))[0] }

// The record's entries, each after its number.
pub fn entries(tab: BrowserTab) -> List<Text> {
  (numbers, words) = (tab.texts(css(".record .number")), tab.texts(css(".record .words")))
  List.filled_by(words.size, at => "{numbers[at]} {words[at]}")
}

// The lines of the opinion's account of the filings.
pub fn account(tab: BrowserTab) -> List<Text> { tab.texts(css(".account p")) }

pub fn feathers(tab: BrowserTab) -> Text { tab.name_of(css(".granted .feathers")) }

pub fn open_from_docket(tab: BrowserTab, title: Str) {
  tab.click("Docket")
  tab.click(css(".peg", showing: title))
}

pub fn open_phone(address: Str, width: Int, height: Int) -> BrowserTab {
  tab = open_blank_tab()
  tab.add_touch_screen()
  tab.resize(width, height)
  tab.visit(address)
  tab
}

pub fn middle_of(box: BoundingBox) -> Point {
  Point { x: box.x + box.width / 2.0, y: box.y + box.height / 2.0 }
}

// Taps whatever is now at this place in the window, which has to be somewhere in `area`.
pub fn tap_at(tab: BrowserTab, area: Str, place: Point) {
  box = tab.bounding_box(area)
  tab.finger_down(area, place.x - box.x, place.y - box.y)
  tab.finger_up()
}

// This uses only the keyboard.
pub fn press_appeal(tab: BrowserTab, case: Case, appeal: Appeal) {
  from = case.name_of(appeal.challenge.from)
  knob = appeal.instead_of.map(former => "Redirect: {from} challenges {case.name_of(former)}")
  tab.press_in(knob else from, "enter")
  tab.press_in(case.name_of(appeal.challenge.to), "enter")
}

pub fn play_model_answer(tab: BrowserTab, case: Case) {
  for appeal in case.model_answer { press_appeal(tab, case, appeal) }
  wait(6s)
}

// Files an appeal for each of the picks, which choose among those that the clerk would accept.
pub fn after_appeals(take hearing: Hearing, picks: [u16]) -> Hearing {
  for pick in picks {
    choices = open_appeals(hearing)
    if choices.is_empty() { break }
    hearing.file(choices[pick % choices.size]) catch _ { panic("an open appeal was refused") }
  }

  hearing
}

// Reads an SVG path of straight lines.
pub fn corners_of(path: Str) -> List<Point> {
  corners = path[1..].replace("Z", "").split('L').list().map(pair => {
    [x, y] = pair.words().list().filter_map(word => word.to_float()) else panic("not a point")
    Point { x, y }
  })

  if path.ends_with("Z") { corners + [corners[0]] } else { corners }
}

// How far a point is from the path through these corners.
pub fn gap_to(corners: [Point], point: Point) -> F64 {
  var gap = F64.infinity()
  for at in 1..corners.size {
    gap = min(gap, Line { from: corners[at - 1], to: corners[at] }.distance_to(point))
  }

  gap
}
