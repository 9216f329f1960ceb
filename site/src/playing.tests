// Plays generated games on the page and on a model, and compares all that the player can see. The
// model is a list of Hearings, whose rules are proved, and has no animation to fall behind in.
import json { Json }
import random { Rng }
import test_tabs { BrowserTab, css, open_tab, wait }
import ./appeals { Appeal, Hearing }
import ./board { Challenge }
import ./cases { Case }
import ./circuit { CircuitNumber }
import ./docket { written_cases }
import ./explaining { explain }
import ./helpers { account, add, clerk, entries, has_arrow, picked_out, press_appeal }
import ./listing { Listing, written_listings }
import ./reasoning { reason }
import ./search { open_appeals, shortest_win }
import ./verdicts { Verdict, judge }

with test_tabs

// `add` and `withdraw` may be refused. `win` plays a shortest win, and starts over first if none is
// near. `look_at` opens a case and goes Back.
type Move =
  | add(Int, Int)
  | file(Int)
  | win
  | withdraw(Int)
  | undo
  | redo
  | start_over
  | hint
  | ask_why(Int)
  | open(Int)
  | look_at(Int)
  | reload

// How long the player waits after a move. A short wait leaves its change half spread.
table Pause   | length: Duration {
  no_time     | 0ms
  one_wave    | 500ms
  three_waves | 1400ms
  until_still | 7s
}

data Saved { fewest_filings: Map<Text, Size> = Map() }
Saved is Json

type Model {
  listing: Listing,
  case: Case,
  now: Hearing,
  past: List<Hearing> = [],
  undone: List<Hearing> = [],
  fewest_filings: Map<Text, Size> = Map(),
  opinions_read: Int = 0,
  // How each case was when it was last left.
  left: Map<Text, Hearing> = Map(),
}

fn Model.new(listing: Listing) -> Model {
  case = listing.to_case()
  Model { listing, now: case.open_hearing(), case }
}

// A case reopens as it was left, unless that was won, and with a step to undo for each filing.
fn Model.reopen(edit self, tab: BrowserTab, listing: Listing) {
  @left[@listing.key()] = @now
  self = Model {
    ..Model(listing),
    fewest_filings: @fewest_filings,
    opinions_read: @opinions_read,
    left: @left,
  }

  was = copy @left.get(listing.key()) else @case.open_hearing()
  if not was.is_won() {
    for appeal in was.appeals {
      @past.push(@now)
      @now.file(appeal)
    }

    expect @now == was
  }

  expect clerk(tab).starts_with("The hearing is resumed") == not @now.appeals.is_empty()
  @expect_board(tab)
  @expect_verdicts(tab)
}

fn Model.change_to(edit self, take next: Hearing) {
  @past.push(replace(edit @now, next))
  @undone.clear()
}

fn Model.file(edit self, tab: BrowserTab, appeal: Appeal) {
  press_appeal(tab, @case, appeal)
  var next = copy @now
  next.file(appeal) catch _ { return }
  @change_to(next)
  @note_any_win()
}

fn Model.withdraw(edit self, tab: BrowserTab, withdrawn: Int) {
  tab.press_in("Withdraw filing {withdrawn + 1}", "enter")
  var next = @case.open_hearing()
  for at, appeal in @now.appeals {
    if at == withdrawn { continue }
    next.file(appeal) catch _ {
      expect clerk(tab).contains("because filing {at + 1} would")
      return
    }
  }

  @change_to(next)
  @note_any_win()
}

fn Model.note_any_win(edit self) {
  if @now.is_won() {
    edit best = @fewest_filings.get_or_insert(@listing.key(), @now.appeals.size)
    best = min(best, @now.appeals.size)
  }
}

// The words and the chart have to be the proved explanation, and the stamps have to agree at once.
fn Model.ask_why(self, tab: BrowserTab, ruling: Int) {
  tab.press_in("Why?", "enter")
  tab.press_in(@case.name_of(ruling), "enter")
  (why, words) = (explain(@now.board, ruling), clerk(tab))
  expect tab.texts(css("main .stamp")) == judge(@now.board).verdicts.map(it => Text(it.stamp))
  expect words.starts_with(
    @case.name_of(ruling) + match why.verdict {
      :stands => " stands,"
      :fallen => " has fallen,"
      :undecided => " is undecided,"
    }
  )

  for c in why.grounds + why.ring { expect words.contains(@case.name_of(c.from)) }
  arrows = why.grounds + why.ring + why.way
  expect tab.texts(css(".ruling:not(.faded) .name"))
    == @names_where(other => other == ruling or arrows.any(c => c.from == other or c.to == other))
  expect Set.of(picked_out(tab))
    == Set.of(arrows.map(c => "{@case.name_of(c.from)} → {@case.name_of(c.to)}"))
  tab.press("escape")
}

fn Model.play(edit self, tab: BrowserTab, move: Move) {
  size = @case.board.size
  match move {
    :add(from, to) => @file(tab, Appeal.add(from % size, to % size))
    :file(pick) => {
      choices = open_appeals(@now)
      @file(tab, choices[pick % choices.size])
    }
    :win => {
      nearby = shortest_win(@now, 3)
      if nearby is none { @play(tab, :start_over) }
      for appeal in nearby else copy @case.model_answer { @file(tab, appeal) }
    }
    :withdraw(pick) => if not @now.appeals.is_empty() { @withdraw(tab, pick % @now.appeals.size) }
    :undo => if @past.pop() is some(earlier) {
      tab.press_in("Undo", "enter")
      @undone.push(replace(edit @now, earlier))
    }
    :redo => if @undone.pop() is some(later) {
      tab.press_in("Redo", "enter")
      @past.push(replace(edit @now, later))
    }
    :start_over => if not @now.appeals.is_empty() {
      tab.press_in("Start over", "enter")
      @change_to(@case.open_hearing())
    }
    :hint => if not @now.is_won() or @now.appeals.size > @case.par() {
      tab.press_in("Hint", "enter")
    }
    :ask_why(pick) => @ask_why(tab, pick % size)
    :open(pick) | :look_at(pick) => {
      (here, there) = (@listing, Listing.written(1 + pick % written_cases.size))
      tab.press_in("Docket", "enter")
      expect tab.texts(css(".peg:has(.in-progress) b")) == @in_progress()
      tab.press_in(css(".peg", showing: there.to_case().title), "enter")
      if there == here { return }
      @reopen(tab, there)
      if move is :look_at(_) {
        tab.back()
        @reopen(tab, here)
      }
    }
    :reload => {
      tab.reload()
      @reopen(tab, copy @listing)
    }
  }
}

fn Model.in_progress(self) -> List<Text> {
  var titles = List<Text>()
  for at, listing in written_listings() {
    hearing = if listing == @listing { @now } else { @left.get(listing.key()) else continue }
    if not hearing.appeals.is_empty() and not hearing.is_won() {
      titles.push("{at + 1}. {listing.to_case().title}")
    }
  }

  titles
}

// What follows the board at once, even while a change is spreading.
fn Model.expect_board(self, tab: BrowserTab) {
  expect tab.count(css("main .arrow")) == @now.board.challenges.size
  for c in @now.board.challenges {
    expect has_arrow(tab, @case.name_of(c.from), @case.name_of(c.to))
  }

  expect tab.count(css(".knob")) == @now.board.challenges.count(c => not @case.petition.seals(c.to))
  expect tab.texts(css("main .paper:has(.lock) .name"))
    == @names_where(ruling => @case.petition.seals(ruling))
  expect tab.texts(css(".tally dd")) == ["{@now.appeals.size}", "{@case.par()}"]
  expect entries(tab) == List.filled_by(@now.appeals.size, at => {
    Appeal { challenge, instead_of } = @now.appeals[at]
    instead = instead_of.map(former => " instead of {@case.name_of(former)}") else ""
    "{at + 1}. {@citations([challenge])[0]}{instead}"
  })

  expect tab.is_disabled("Undo") == @past.is_empty()
  expect tab.is_disabled("Redo") == @undone.is_empty()
  saved = tab.stored(:local, "overruled-again").map(text => json.decode<Saved>(text)) else Saved {}
  expect saved.fewest_filings == @fewest_filings
}

// What has to have caught up with the board once the chart is still.
fn Model.expect_verdicts(self, tab: BrowserTab) {
  verdicts = judge(@now.board).verdicts
  expect tab.texts(css("main .stamp")) == verdicts.map(verdict => Text(verdict.stamp))
  expect tab.count(css("main .goose.{verdicts[0].name}")) == 1
  for verdict in Verdict.all {
    expect tab.texts(css("main .paper.{verdict.name} .name"))
      == @names_where(ruling => verdicts[ruling] == verdict)
  }

  for c in @now.board.challenges {
    label = "{@case.name_of(c.from)} → {@case.name_of(c.to)}"
    expect tab.count(css("main .arrow.{verdicts[c.from].name}[data-challenge=\"{label}\"]")) == 1
  }

  requests = @case.petition.requests
  met = requests.filter(it => verdicts[it.ruling] == it.verdict)
  expect tab.texts(css(".requests li")) == requests.map(it => {
    "{@case.name_of(it.ruling)} {it.verdict.demand} ({if met.has(it) { "met" } else { "not yet" }})"
  })

  expect tab.texts(css(".requests .met i")) == met.map(it => Text(@case.name_of(it.ruling)))
  expect tab.texts(css("main .paper:has(.seal.met) .name"))
    == @names_where(ruling => met.any(it => it.ruling == ruling))
  expect tab.texts(css("main .paper:has(.tick) .name"))
    == @names_where(ruling => met.any(it => it.ruling == ruling))
  expect tab.is_visible("Opinion") == (met.size == requests.size)
}

fn Model.names_where(self, is_wanted: fn(Int) -> Bool) -> List<Text> {
  List
    .filled_by(@case.board.size, at => Int(at))
    .filter(is_wanted)
    .map(at => Text(@case.name_of(at)))
}

fn Model.citations(self, challenges: [Challenge]) -> List<Text> {
  challenges.map(c => "{@case.name_of(c.from)} challenges {@case.name_of(c.to)}")
}

// This works from the record and the verdicts alone, and shares no code with the page's account.
fn Model.expect_account(self, tab: BrowserTab) {
  (lines, count) = (account(tab), @now.appeals.size)
  expect lines.size == count and tab.has_text(css(".counsel"), "Counsel needed {count} filing")
  var so_far = @case.open_hearing()
  for at, appeal in @now.appeals {
    was = judge(so_far.board).verdicts
    so_far.file(appeal)
    (line, made) = (lines[at], appeal.challenge)
    expect line.starts_with("Filing {at + 1} ")
    expect line.contains(if appeal.instead_of is none { " added " } else { " redirected " })
    expect line.ends_with(figures(was, judge(so_far.board).verdicts))
    if @now.board.has(made) {
      expect tab.texts(css(".account p:nth-child({at + 1}) cite")) == @citations([made])
    } else {
      expect line.contains("by {@case.name_of(made.from)}, since moved")
      expect not line.contains(@case.name_of(made.to))
    }
  }
}

fn figures(was: [Verdict], now: [Verdict]) -> Text {
  var gained = List<Verdict>()
  for ruling, verdict in now {
    if verdict != was[ruling] { gained.push(verdict) }
  }

  said = [
    "toppled {gained.count(it => it == :fallen)}",
    "revived {gained.count(it => it == :stands)}",
    "cast {gained.count(it => it == :undecided)} into doubt",
  ].filter(part => not part.contains(" 0"))
  match said {
    [a] => "It {a}."
    [a, b] => "It {a} and {b}."
    [a, b, c] => "It {a}, {b} and {c}."
    else => "It changed no verdict, but was nicely typed."
  }
}

// The opinion's words have to be the proved reasoning, and cite only arrows on the chart.
fn Model.read_opinion(edit self, tab: BrowserTab) {
  expect @now.is_won()
  for citation in tab.texts(css("cite")) {
    (from, to) = citation.cut_text(" challenges ")
    expect has_arrow(tab, from, to else "")
  }

  @expect_account(tab)
  findings = reason(@now)
  expect tab.texts(css("article li i")) == findings.map(it => Text(@case.name_of(it.ruling)))
  for at, finding in findings {
    paragraph = "article li:nth-child({at + 1})"
    expect tab.texts(css("{paragraph} cite")) == @citations(finding.grounds)
    expect tab.texts(css("{paragraph} strong")) == [
      match finding.verdict {
        :stands => "It stands."
        :fallen => "It falls."
        :undecided => "It is undecided."
      },
    ]
  }

  over_par = @now.appeals.size - @case.par()
  expect tab.name_of(css(".granted .feathers")) == "{max(3 - over_par, 1)} of 3 feathers"
  expect tab.has_text(css(".counsel"), "could not have been done in fewer") == (over_par == 0)
  tab.press_in("Back to the chart", "enter")
  @opinions_read += 1
}

fn draw_turn(edit rng: Rng) -> (Move, Pause) {
  (a, b) = (rng.below(1000), rng.below(1000))
  moves: List<Move> = [
    :add(a, b),
    :file(a),
    :file(a),
    :win,
    :win,
    :withdraw(a),
    :withdraw(a),
    :withdraw(a),
    :undo,
    :undo,
    :undo,
    :redo,
    :redo,
    :start_over,
    :hint,
    :ask_why(a),
    :ask_why(a),
    :look_at(a),
    :reload,
  ]
  move = if rng.chance(0.03) { Move.open(a) } else { moves[rng.below(moves.size)] }
  (move, Pause.all[rng.below(Pause.all.size)])
}

fn Model.take_turn(edit self, tab: BrowserTab, move: Move, pause: Pause) {
  @play(tab, move)
  wait(pause.length)
  if tab.is_visible("Petition granted") { @read_opinion(tab) }
  @expect_board(tab)
  if pause == :until_still { @expect_verdicts(tab) }
}

// The games come from fixed seeds, since the usual 200 generated ones would take minutes.
fn play_game(listing: Listing, seed: Int) {
  tab = open_tab("/{listing.address()}")
  var model = Model(listing), rng = random.new(seed)

  // A game opens with a stray appeal that's still spreading when a win follows it.
  model.take_turn(tab, :file(rng.below(1000)), :one_wave)
  model.take_turn(tab, :win, :until_still)
  for _ in 0..38 {
    (move, pause) = draw_turn(edit rng)
    model.take_turn(tab, move, pause)
  }

  model.take_turn(tab, :hint, :until_still)
  expect model.opinions_read > 0
}

test "the page agrees with the board throughout a game of each written case" {
  set_time_limit(120s)
  number = each(1..=10)
  play_game(:written(number), number)
}

test "the page agrees with the board throughout games on the circuit" {
  set_time_limit(120s)
  number: CircuitNumber = each(11, 12, 13, 14, 20270108, 20270109)
  play_game(:circuit(number), number)
}
