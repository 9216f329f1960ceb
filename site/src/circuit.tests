import codec
import sha256
import test_tabs { css, open_tab }
import ./helpers { expect_fair, has_arrow }

fn expect_sound(number: CircuitNumber) {
  case = circuit_case(number)
  expect_fair(case)
  expect case.par() == (if number % 2 == 0 { 2 } else { 3 })
  expect case.rulings[0] == hat_ruling
  expect case.petition.requests.all(request => not case.board.against(request.ruling).is_empty())
  expect case.board.challenges.all(c => case.rulings[c.from].year > case.rulings[c.to].year)
}

test "a circuit case can be won at par and no faster, and overturns only earlier rulings" {
  set_time_limit(120s)
  for number in 1..=60 { expect_sound(number) }
  expect_sound(20270108)
  expect_sound(99_999_999)
}

test "a number gives the same case each time" {
  expect circuit_case(7) == circuit_case(7) and circuit_case(7) != circuit_case(9)
}

// Players share a case by its number, and their wins are saved under it. So if one of the tests
// below fails, undo the change that did it, and don't copy in the new answer.

// A case's puzzle, without its words. Rulings go by their years.
fn puzzle_of(case: Case) -> List<Text> {
  years = case.rulings.map(ruling => Int(ruling.year))
  [
    case.rulings.map(ruling => "{ruling.year} {ruling.court.name}").join(", "),
    case.board.challenges.map(c => "{years[c.from]}>{years[c.to]}").join(" "),
    case.petition.requests.map(it => "{years[it.ruling]} {it.verdict.name}").join(", "),
    "par {case.par()}",
  ]
}

fn words_of(case: Case) -> List<Text> {
  ["{case.title}, for {case.petitioner}, about a {case.hat.noun}", case.story]
    + case.rulings.map(ruling => "{ruling.name}: {ruling.holding}")
}

fn fingerprint(lines: [Text]) -> Text { codec.hex(sha256.sha256(lines.join("\n"))[..8]) }

test "case 2 is the one that it has always been" {
  expect puzzle_of(circuit_case(2)) == [
    "1903 middle, 1910 high, 1924 low, 1928 middle, 1949 high, 1951 low, 1973 low, 1994 middle, 1995 low",
    "1910>1903 1924>1910 1928>1903 1928>1910 1949>1910 1949>1928 1951>1928 1973>1951 1994>1949 1994>1951 1995>1973",
    "1903 stands, 1928 fallen, 1951 undecided, 1973 fallen",
    "par 2",
  ]
}

test "low numbers, dates and the highest numbers give the cases that they always have" {
  set_time_limit(120s)
  var cases = List<Case>()
  for number in 1..=80 { cases.push(circuit_case(number)) }
  for number in 20270101..=20270131 { cases.push(circuit_case(number)) }
  for number in 99_999_998..=99_999_999 { cases.push(circuit_case(number)) }
  expect fingerprint(cases.flat_map(puzzle_of)) == "545c1ce889a4a7f3"
  expect fingerprint(cases.flat_map(words_of)) == "c6a5ec8912b6a5b9"

  // These cases use every word, so no edit to a word list gets past the fingerprint.
  expect oddities.moods.all(mood => cases.any(case => case.title.contains(mood)))
  expect oddities.petitioners.all(((name, _)) => cases.any(case => case.petitioner == name))
  expect Hat.all.all(hat => cases.any(case => case.hat == hat))
  names = Set.of(cases.flat_map(case => case.rulings.map(ruling => ruling.name)))
  expect oddities.holdings.all(((name, _)) => names.has(name))
}

// The other tests run as native code, and players get JavaScript.
test "the page makes the same case of a number" with test_tabs {
  number: CircuitNumber = each(2, 7, 20270108, 99_999_999)
  (tab, case) = (open_tab("/?circuit={number}"), circuit_case(number))
  expect tab.texts(css(".brief h2")) == [case.title]
  expect tab.texts(css(".name")) == case.rulings.map(ruling => ruling.name)
  expect tab.texts(css(".year")) == case.rulings.map(ruling => "{ruling.year}")
  expect tab.texts(css(".seal")) == case.petition.requests.map(it => Text(it.verdict.demand))
  expect tab.count(css(".arrow")) == case.board.challenges.size
  expect case.board.challenges.all(c => has_arrow(tab, case.name_of(c.from), case.name_of(c.to)))
}
