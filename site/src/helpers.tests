import json
import test_tabs { BoundingBox, BrowserTab, css, open_blank_tab, wait }
import ./appeals { Appeal, Hearing }
import ./arrow { Arrow }
import ./board { Board, Challenge }
import ./cases { Case }
import ./geometry { Area, Line, Point }
import ./listing { Listing }
import ./search { open_appeals, shortest_win }

// There are few enough of these that generated challenges often meet and form loops.
pub type Few = Int where 0 <= it < 6

// A board of six rulings, with those of the pairs that can be challenges.
pub fn board_from(pairs: [(Few, Few)]) -> Board {
  var board = Board(6)
  for (from, to) in pairs {
    challenge = Challenge { from, to }
    if from != to and not board.has(challenge) { board.add(challenge) }
  }

  board
}

// What every case has to be, whether it was written or generated.
pub fn expect_fair(case: Case) {
  opening = case.open_hearing()
  expect case.par() >= 1 and shortest_win(opening, case.par() - 1) is none
  expect after_filing(opening, case.model_answer).is_won()

  // The petition asks about each of its rulings once.
  expect Set.of(case.petition.requests.map(it => it.ruling)).size == case.petition.requests.size

  // No two rulings share a name, or a place on the chart.
  expect Set.of(case.rulings.map(ruling => ruling.name)).size == case.board.size
  expect Set.of(case.rulings.map(ruling => (ruling.era(), ruling.court))).size == case.board.size
}

// The verdict that's stamped on each card, in the order of the rulings' years, once any change
// has finished spreading.
pub fn stamps(tab: BrowserTab) -> Text {
  wait(6s)
  stamps_now(tab)
}

pub fn stamps_now(tab: BrowserTab) -> Text { tab.texts(css("main .stamp")).join(" ") }

pub fn has_arrow(tab: BrowserTab, from: Str, to: Str) -> Bool {
  tab.count(css("main .arrow[data-challenge=\"{from} → {to}\"]")) == 1
}

// The arrows that stand out because the others have faded, in alphabetical order.
pub fn picked_out(tab: BrowserTab) -> List<Text> {
  if tab.count(css("main .arrow.faded")) == 0 { return [] }
  var labels = List<Text>()
  for at in 1..=tab.count(css("main .arrow")) {
    // The axes come first.
    arrow = css("main .arrow:not(.faded):nth-child({at + 1})")
    if tab.count(arrow) == 1 { labels.push(tab.attribute(arrow, "data-challenge") else "") }
  }

  labels.sorted()
}

pub fn add(tab: BrowserTab, from: Str, to: Str) {
  tab.click(from)
  tab.click(to)
}

pub fn redirect(tab: BrowserTab, from: Str, instead_of: Str, to: Str) {
  tab.click("Redirect: {from} challenges {instead_of}")
  tab.click(to)
}

pub fn case_shown(tab: BrowserTab) -> Text { tab.texts(css(".where")).join("") }

pub fn clerk(tab: BrowserTab) -> Text { tab.texts(css(".remark")).join("") }

pub fn filings(tab: BrowserTab) -> Text { tab.texts(css(".tally dd"))[0] }

// The record's entries, each after its number.
pub fn entries(tab: BrowserTab) -> List<Text> {
  (numbers, words) = (tab.texts(css(".record .number")), tab.texts(css(".record .words")))
  List.filled_by(words.size, at => "{numbers[at]} {words[at]}")
}

// The lines of the opinion's account of the filings.
pub fn account(tab: BrowserTab) -> List<Text> { tab.texts(css(".account p")) }

pub fn feathers(tab: BrowserTab) -> Text { tab.name_of(css(".granted .feathers")) }

pub fn open_from_docket(tab: BrowserTab, title: Str) {
  tab.click("Docket")
  tab.click(css(".peg", showing: title))
}

pub fn open_phone(address: Str, width: Int, height: Int) -> BrowserTab {
  tab = open_blank_tab()
  tab.add_touch_screen()
  tab.resize(width, height)
  tab.visit(address)
  tab
}

pub fn middle_of(box: BoundingBox) -> Point {
  Point { x: box.x + box.width / 2.0, y: box.y + box.height / 2.0 }
}

// Taps whatever is now at this place in the window, which has to be somewhere in `area`.
pub fn tap_at(tab: BrowserTab, area: Str, place: Point) {
  box = tab.bounding_box(area)
  tab.finger_down(area, place.x - box.x, place.y - box.y)
  tab.finger_up()
}

// Nothing on the desk overlaps anything else there, or leaves the window.
pub fn expect_desk_in_sight(tab: BrowserTab, width: Int, height: Int) {
  boxes = tab.bounding_boxes(css(".speaker b, .met-count, .remark, .desk button"))
  for box in boxes {
    expect boxes.count(other => other.overlaps(box)) == 1
    expect box.x >= 0.0 and box.x + box.width <= F64(width)
    expect box.y >= 0.0 and box.y + box.height <= F64(height)
  }

  expect not tab.overflows_horizontally(css("html, .remark, .desk button"))
}

// This uses only the keyboard.
pub fn press_appeal(tab: BrowserTab, case: Case, appeal: Appeal) {
  from = case.name_of(appeal.challenge.from)
  knob = appeal.instead_of.map(former => "Redirect: {from} challenges {case.name_of(former)}")
  tab.press_in(knob else from, "enter")
  tab.press_in(case.name_of(appeal.challenge.to), "enter")
}

pub fn play_model_answer(tab: BrowserTab, case: Case) {
  for appeal in case.model_answer { press_appeal(tab, case, appeal) }
  wait(6s)
}

// Wins case 1 in two filings, and goes back to the chart.
pub fn win_over_par(tab: BrowserTab) {
  add(tab, "Re Jack Frost", "Re Poultry")
  add(tab, "Re Jack Frost", "Re Drizzle")
  wait(4s)
  tab.click("Back to the chart")
  wait(1s)
}

// This and the JSON below aren't taken from keeping.stet, so that a change to either is noticed.
pub fn kept_key(listing: Listing) -> Text { "overruled-again/filings/{listing.key()}" }

// Opens a case as though an earlier visit had left these filings on its record.
pub fn resume_with(tab: BrowserTab, listing: Listing, appeals: [Appeal]) {
  tab.store(:local, kept_key(listing), `{"filings":` + json.encode(appeals) + "}")
  tab.visit("/{listing.address()}")
}

// Opens case 4 with an even number of filings, which move one challenge there and back again.
pub fn open_long_record(count: Size) -> BrowserTab {
  there_and_back = [Appeal.redirect(6, 5, 4), Appeal.redirect(6, 4, 5)]
  tab = open_blank_tab()
  resume_with(tab, :written(4), List.filled_by(count, at => there_and_back[at % 2]))
  tab
}

// Opens case 10 with every ruling undecided, and all the others challenging Re Millennium.
pub fn open_for_long_explanation(width: Int, height: Int) -> BrowserTab {
  appeals = [3, 4].map(to => Appeal.add(11, to)) + List.filled_by(11, from => Appeal.add(from, 11))
  tab = open_blank_tab()
  tab.resize(width, height)
  resume_with(tab, :written(10), appeals)
  tab
}

// Fails with the clerk's Objection if one of them is refused.
pub fn after_filing(take hearing: Hearing, appeals: [Appeal]) -> Hearing {
  for appeal in appeals { hearing.file(appeal) }
  hearing
}

// Files an appeal for each of the picks, which choose among those that the clerk would accept.
pub fn after_picks(take hearing: Hearing, picks: [u16]) -> Hearing {
  for pick in picks {
    choices = open_appeals(hearing)
    if choices.is_empty() { break }
    hearing.file(choices[pick % choices.size]) catch _ { panic("an open appeal was refused") }
  }

  hearing
}

// The arrow joins its own two cards, and passes under none.
pub fn expect_clear_way(arrow: Arrow, challenge: Challenge, cards: [Area]) {
  expect cards[challenge.from].grown(8.0).contains(arrow.points[0])
  expect cards[challenge.to].grown(8.0).contains(arrow.tip())
  for at in 1..arrow.points.size {
    piece = Line { from: arrow.points[at - 1], to: arrow.points[at] }
    expect not cards.any(card => card.is_hit_by(piece))
  }
}

// Reads an SVG path of straight lines.
pub fn corners_of(path: Str) -> List<Point> {
  corners = path[1..].replace("Z", "").split('L').list().map(pair => {
    [x, y] = pair.words().list().filter_map(word => word.to_float()) else panic("not a point")
    Point { x, y }
  })

  if path.ends_with("Z") { corners + [corners[0]] } else { corners }
}

// How far a point is from the path through these corners.
pub fn gap_to(corners: [Point], point: Point) -> F64 {
  var gap = F64.infinity()
  for at in 1..corners.size {
    gap = min(gap, Line { from: corners[at - 1], to: corners[at] }.distance_to(point))
  }

  gap
}
