// Which knob a press takes, where several are close together.
import random
import test_tabs { BrowserTab, css, wait }
import ./geometry { Point }
import ./helpers { after_picks, clerk, entries, middle_of, open_phone, resume_with, tap_at }
import ./listing { Listing, written_listings }

with test_tabs

// Case 7, with a blue knob close beside a brass one.
fn open_two_close_knobs(width: Int) -> BrowserTab {
  tab = open_phone("/?case=7", width, 700)
  for ruling in ["Re Cake", "Re Eggs"] { tab.tap(ruling) }
  wait(6s)
  tab
}

test "on a phone, a tap on a brass knob takes its challenge, though a blue one is close by" {
  set_time_limit(120s)
  tab = open_two_close_knobs(each(320, 360, 390))
  knob = tab.bounding_box("Redirect: Re Hatching challenges Re Birthdays")
  slip = each(Point { x: 0.0, y: 0.0 }, Point { x: -2.0, y: 2.0 })
  tap_at(tab, css(".chart"), middle_of(knob).plus(slip))
  expect clerk(tab) == "Which ruling shall Re Hatching challenge instead of Re Birthdays?"
  tab.tap("Re Legs")
  expect entries(tab) == [
    "1. Re Cake challenges Re Eggs",
    "2. Re Hatching challenges Re Legs instead of Re Birthdays",
  ]
}

test "on a phone, a tap on that blue knob takes its own challenge" {
  set_time_limit(120s)
  tab = open_two_close_knobs(each(320, 360, 390))
  tap_at(tab, css(".chart"), middle_of(tab.bounding_box(css(".knob.filed"))))
  expect clerk(tab) == "Which ruling shall Re Cake challenge instead of Re Eggs?"
}

// Opens a case with some stray filings on its record, and gives the label of each knob.
fn open_crowded(tab: BrowserTab, listing: Listing, seed: Int) -> List<Text> {
  case = listing.to_case()
  var rng = random.new(u64(seed)), hearing = case.open_hearing()
  for _ in 0..8 {
    next = after_picks(hearing, [u16(rng.below(60_000))])

    // A case that's left won would open fresh.
    if not next.is_won() { hearing = next }
  }

  resume_with(tab, listing, hearing.appeals)
  expect entries(tab).size == hearing.appeals.size
  hearing.board.challenges
    .filter(it => not case.petition.seals(it.to))
    .map(it => "Redirect: {case.name_of(it.from)} challenges {case.name_of(it.to)}")
}

// Taps this far from the middle of a knob, and then drags from there with the mouse.
fn expect_taken_from(tab: BrowserTab, knob: Str, offset: Point) {
  (chart, held) = (css(".chart"), css(".chart [aria-pressed=true]"))
  box = tab.bounding_box(chart)
  place = middle_of(tab.bounding_box(knob)).plus(offset).minus(Point { x: box.x, y: box.y })
  tab.finger_down(chart, place.x, place.y)
  tab.finger_up()
  expect tab.count(held) == 1 and tab.name_of(held) == knob
  tab.press("escape")
  tab.point_at(chart, place.x, place.y)
  tab.pointer_down()
  tab.point_at(chart, place.x, place.y + 30.0)
  expect tab.count(held) == 1 and tab.name_of(held) == knob
  tab.press("escape")
  tab.pointer_up()
}

test "a knob is taken from its middle, and from the very edge that faces each neighbor" {
  set_time_limit(120s)
  width = each(320, 360, 412, 700)
  tab = open_phone("/", width, 700)
  var neighbors = 0
  for at, listing in written_listings() + [Listing.circuit(54), :circuit(20270109)] {
    labels = open_crowded(tab, listing, width + at)
    radius = tab.bounding_boxes(css(".tack"))[0].width / 2.0
    middles = labels.map(label => middle_of(tab.bounding_box(label)))
    for own, middle in middles {
      // From any farther off, a neighbor's button can't reach it.
      close = middles.filter(other => 0.0 < other.distance_to(middle) < 20.0 + radius)
      if close.is_empty() { continue }
      neighbors += close.size
      expect_taken_from(tab, labels[own], Point { x: 0.0, y: 0.0 })
      for other in close {
        edge = other.minus(middle).times(radius / other.distance_to(middle))
        expect_taken_from(tab, labels[own], edge)
      }
    }
  }

  expect neighbors > 0
}

test "a knob with nothing near it is taken from 12 px away, on any side" {
  set_time_limit(120s)
  tab = open_phone("/?case=1", each(320, 390, 768, 1440), 900)
  for (x, y) in [(12.0, 0.0), (-12.0, 0.0), (0.0, 12.0), (0.0, -12.0)] {
    expect_taken_from(tab, "Redirect: Crumb v. Crown challenges Re Poultry", Point { x, y })
  }
}
