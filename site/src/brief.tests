import test_tabs { BoundingBox, BrowserTab, css, open_blank_tab, open_tab, wait }
import ./helpers { add, stamps_now }
import ./listing { Listing, written_listings }

with test_tabs

test "the brief ticks off each request that's met, and counts the filings" {
  tab = open_tab("/")
  expect tab.texts(css(".requests li"))
    == ["Goose v. Hatter must stand (not yet)", "Crumb v. Crown must stand (not yet)"]
  expect tab.texts(css(".tally dd")) == ["0", "1"]
  add(tab, "Re Jack Frost", "Re Poultry")
  add(tab, "Goose v. Hatter", "Re Poultry")
  wait(3s)
  expect tab.texts(css(".requests li"))
    == ["Goose v. Hatter must stand (met)", "Crumb v. Crown must stand (not yet)"]
  expect tab.texts(css(".seal.met")).size == 1
  expect tab.texts(css(".tally dd")) == ["2", "1"]
  tab.click("Undo")
  expect tab.texts(css(".tally dd")) == ["1", "1"]
}

test "the goose's hat follows the first ruling" {
  tab = open_tab("/")
  expect tab.name_of(css(".goose")) == "The goose has lost the bowler, and is honking."
  add(tab, "Crumb v. Crown", "Re Drizzle")
  wait(3s)
  expect tab.name_of(css(".goose")) == "The bowler hovers above the goose, undecided."
  add(tab, "Re Jack Frost", "Re Poultry")
  wait(3s)
  expect tab.name_of(css(".goose")) == "The goose is wearing the bowler."
}

test "on a phone, the first screen of case 10 lists all six requests" {
  tab = open_tab("/?case=10")
  tab.resize(390, 760)
  expect tab.texts(css(".requests li")) == [
    "Goose v. Hatter must stand (met)",
    "Re Succession must stand (not yet)",
    "Re Courts must be undecided (not yet)",
    "Re King Otto must fall (met)",
    "Re Lids must fall (not yet)",
    "Re Everything must stand (not yet)",
  ]
  expect tab.bounding_box(css(".requests")).height < 80.0
  expect tab.bounding_boxes(css(".requests li")).all(row => is_in_sight(tab, row))
}

// Below the top of the window, and above the clerk's desk.
fn is_in_sight(tab: BrowserTab, box: BoundingBox) -> Bool {
  box.y >= 0.0 and box.y + box.height <= tab.bounding_box(css(".desk")).y
}

test "every request of every case is on the first screen, at any width" {
  set_time_limit(120s)
  (width, height) = each((320, 568), (390, 760), (720, 900), (999, 600), (1000, 640), (1366, 768))
  tab = open_blank_tab()
  tab.resize(width, height)
  for listing in written_listings() + [Listing.circuit(1), :circuit(20270109)] {
    tab.visit("/{listing.address()}")
    case = listing.to_case()
    expect tab.texts(css(".requests i"))
      == case.petition.requests.map(it => Text(case.name_of(it.ruling)))
    expect tab.bounding_boxes(css(".requests svg")).size == case.petition.requests.size
    expect not tab.overflows_horizontally(css("html, .requests li"))
    desk = tab.bounding_box(css(".desk"))
    for row in tab.bounding_boxes(css(".requests li")) {
      expect row.y + row.height <= F64(height) and not row.overlaps(desk)
    }
  }
}

test "on a small screen, the count of met requests is in sight wherever the page is scrolled" {
  set_time_limit(120s)
  (width, height) = each((390, 760), (320, 568), (568, 320), (667, 375), (844, 290), (999, 600))
  tab = open_tab("/?case=10")
  tab.resize(width, height)
  for distance in [0.0, 150.0, 5000.0] {
    tab.scroll_by(css("html"), 0.0, distance)
    wait(1s)
    count = tab.bounding_box(css(".met-count", text: "2 of 6 met"))
    expect count.y >= 0.0 and count.y + count.height <= F64(height)
    expect count.x >= 0.0 and count.x + count.width <= F64(width)
  }

  expect tab.bounding_box(css(".masthead")).y < 0.0
}

test "the count of met requests changes along with the stamps" {
  tab = open_tab("/")
  tab.resize(390, 760)
  add(tab, "Re Jack Frost", "Re Drizzle")
  for (pause, stamps, count) in [
    (500ms, "Fallen Stands Fallen Fallen Stands", "0 of 2 met"),
    (420ms, "Fallen Stands Stands Fallen Stands", "1 of 2 met"),
    (420ms, "Fallen Fallen Stands Fallen Stands", "1 of 2 met"),
    (420ms, "Stands Fallen Stands Fallen Stands", "2 of 2 met"),
  ] {
    wait(pause)
    expect stamps_now(tab) == stamps and tab.texts(css(".met-count")) == [count]
  }
}
