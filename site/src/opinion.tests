import test_tabs { BrowserTab, css, open_tab, role, wait }
import ./circuit { circuit_case }
import ./docket { written_cases }
import ./helpers { account, add, feathers, has_arrow, play_model_answer, redirect }

with test_tabs

test "a win is explained from its cause to its last consequence" {
  tab = open_tab("/")
  add(tab, "Re Jack Frost", "Re Drizzle")
  wait(1s)
  expect not tab.is_visible(role(:dialog))
  wait(2s)
  expect tab.texts(css("article li i"))
    == ["Re Jack Frost", "Re Drizzle", "Crumb v. Crown", "Re Poultry", "Goose v. Hatter"]
  expect tab.texts(css("article strong")).join(" ")
    == "It stands. It falls. It stands. It falls. It stands."
  expect tab.texts(css("li cite")) == [
    "Re Jack Frost challenges Re Drizzle",
    "Re Drizzle challenges Crumb v. Crown",
    "Crumb v. Crown challenges Re Poultry",
    "Re Poultry challenges Goose v. Hatter",
  ]
  expect tab.has_text(css(".order"), "The bowler shall be placed upon the goose")
  expect tab.has_text(css(".counsel"), "1 filing. It could not have been done in fewer")
  expect tab.name_of(css(".granted .feathers")) == "3 of 3 feathers"
}

test "each case can be won on the page, and its opinion cites only arrows on the chart" {
  number = each(1..=10)
  tab = open_tab("/?case={number}")
  play_model_answer(tab, written_cases[number - 1])
  citations = tab.texts(css("cite"))
  expect citations.size >= 4
  for citation in citations {
    (from, to) = citation.cut_text(" challenges ")
    expect has_arrow(tab, from, to else "")
  }
}

test "a roundabout win costs a feather, and its abandoned challenge isn't cited" {
  tab = open_tab("/")
  add(tab, "Re Jack Frost", "Re Poultry")
  redirect(tab, "Re Jack Frost", "Re Poultry", "Re Drizzle")
  wait(4s)
  expect account(tab) == [
    "Filing 1 most humbly added a challenge by Re Jack Frost, since moved on and beneath our notice. It toppled 1 and revived 1.",
    "Filing 2 artfully redirected a challenge, so that Re Jack Frost challenges Re Drizzle. It toppled 1 and revived 1.",
  ]
  expect tab.texts(css(".account cite")) == ["Re Jack Frost challenges Re Drizzle"]
  expect tab.has_text(css(".counsel"), "2 filings, where 1 would have done")
  expect tab.name_of(css(".granted .feathers")) == "2 of 3 feathers"
}

test "a win that's two over par earns one feather, and a complaint" {
  tab = open_tab("/?case=1")
  add(tab, "Re Jack Frost", "Re Poultry")
  add(tab, "Goose v. Hatter", "Re Poultry")
  add(tab, "Re Jack Frost", "Re Drizzle")
  wait(6s)
  expect feathers(tab) == "1 of 3 feathers"
  expect tab.texts(css(".counsel")) == [
    "Counsel needed 3 filings, where 1 would have done. A small forest has written to complain.",
  ]
}

test "pointing at a paragraph picks out its rulings in the exhibit" {
  tab = open_tab("/")
  play_model_answer(tab, written_cases[0])
  tab.hover(css("article li:nth-child(2)"))
  expect tab.count(css(".exhibit div.faded")) == 3
  expect tab.attribute(css(".exhibit .arrow:not(.faded)"), "data-challenge")
    == "Re Jack Frost → Re Drizzle"
}

test "the opinion can be read again, but only while the win lasts" {
  tab = open_tab("/")
  play_model_answer(tab, written_cases[0])
  tab.click("Back to the chart")
  tab.click("Opinion")
  expect tab.is_visible("Petition granted")
  tab.press("escape")
  tab.click("Undo")
  wait(4s)
  expect not tab.is_visible("Opinion")
}

test "a win that's undone while it spreads gets no opinion" {
  tab = open_tab("/")
  add(tab, "Re Jack Frost", "Re Drizzle")
  wait(1s)
  tab.click("Undo")
  wait(6s)
  expect not tab.is_visible(role(:dialog))
}

test "a paragraph quotes its own ruling, and gives the reason for its verdict" {
  tab = open_tab("/")
  play_model_answer(tab, written_cases[0])
  paragraph = tab.texts(css("article li"))[1]
  expect paragraph.contains("Re Drizzle (1968): Weather does not bite. The record shows that")
  expect paragraph.contains("hat challenger stands") and paragraph.ends_with("It falls.")
}

test "the court's order follows the verdict on the hat" {
  (number, order) =
    each((3, "top hat shall be kept from"), (4, "nightcap shall be hung just above"))
  tab = open_tab("/?case={number}")
  play_model_answer(tab, written_cases[number - 1])
  expect tab.has_text(css(".order"), order)
}

test "the opinion explains an appeal that left a ruling undecided instead of fallen" {
  tab = open_tab("/?circuit=13")
  play_model_answer(tab, circuit_case(13))
  expect tab.texts(css(".account cite")).has("Re Borders challenges Re Latin")
  expect tab.texts(css("article li cite")).has("Re Borders challenges Re Latin")
  expect tab.texts(css("article li")).any(paragraph => {
    paragraph.contains("Re Latin challenges") and paragraph.contains("None of those challengers")
  })
}

test "the keyboard can pick out a paragraph's rulings in the exhibit too" {
  tab = open_tab("/")
  play_model_answer(tab, written_cases[0])
  tab.press("right")
  tab.press("right")
  expect tab.count(css(".exhibit div.faded")) == 3
  expect tab.attribute(css(".exhibit .arrow:not(.faded)"), "data-challenge")
    == "Re Jack Frost → Re Drizzle"
}

fn expect_exhibit_of(tab: BrowserTab, number: Int) {
  paragraph = "article li:nth-child({number})"
  cited = tab.texts(css("{paragraph} cite"))
  var names = Set.of(tab.texts(css("{paragraph} i")))
  expect tab.count(css(".exhibit .arrow:not(.faded)")) == cited.size
  for citation in cited {
    (from, to) = citation.cut_text(" challenges ")
    expect tab.count(css(".exhibit .arrow:not(.faded)[data-challenge=\"{from} → {to else ""}\"]"))
      == 1
    names.add(from)
  }

  expect Set.of(tab.texts(css(".exhibit .pin > div:not(.faded) .name"))) == names
}

test "the exhibit shows just what each paragraph cites, by keyboard and by mouse" {
  set_time_limit(120s)
  number = each(1, 7, 10)
  tab = open_tab("/?case={number}")
  play_model_answer(tab, written_cases[number - 1])
  last = tab.count(css("article li"))
  for paragraph in 1..=last + 1 {
    tab.press("right")
    expect_exhibit_of(tab, min(paragraph, last))
  }

  for paragraph in reverse 0..last {
    tab.press("left")
    expect_exhibit_of(tab, max(paragraph, 1))
  }

  for paragraph in 1..=last {
    tab.hover(css("article li:nth-child({paragraph})"))
    expect_exhibit_of(tab, paragraph)
  }
}
