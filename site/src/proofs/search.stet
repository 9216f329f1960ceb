// Why the search is right: its quick judge agrees with the real one, what it finds is a win, and it
// misses none.
part of search

spec fn has(rulings: Rulings, ruling: Int) -> Bool {
  opaque
  0 <= ruling < 16 and (rulings >> ruling) & 1 == 1
}

// The bits have this challenge.
spec fn shows(challengers: [Rulings], c: Challenge) -> Bool {
  0 <= c.to < challengers.size and has(challengers[c.to], c.from)
}

// The bits and the board have the same challenges.
spec fn mirrors(challengers: [Rulings], board: Board) -> Bool {
  challengers.size == board.size
    and board.size <= 16
    and every c: Challenge { shows(challengers, c) == board.has(c) }
}

// Each verdict that the quick judge has reached is the real judge's too.
spec fn is_never_wrong(challengers: [Rulings], standing: Rulings, fallen: Rulings) -> Bool {
  every board: Board {
    if mirrors(challengers, board) and is_judged(board) {
      is_part_of(judge(board).verdicts, standing, fallen)
    }
  }
}

spec fn is_part_of(verdicts: [Verdict], standing: Rulings, fallen: Rulings) -> Bool {
  every ruling in 0..16 {
    (if has(standing, ruling) { verdicts.get(ruling) == :stands })
      and (if has(fallen, ruling) { verdicts.get(ruling) == :fallen })
  }
}

// Neither test settles anything more.
spec fn is_closed(challengers: [Rulings], standing: Rulings, fallen: Rulings) -> Bool {
  every ruling, against in challengers {
    (if against & ~fallen == 0 { has(standing, ruling) })
      and (if against & standing != 0 { has(fallen, ruling) })
  }
}

// The quick judge has reached all of these verdicts, and no others.
spec fn is_all_of(verdicts: [Verdict], standing: Rulings, fallen: Rulings) -> Bool {
  verdicts.size <= 16 and every ruling, verdict in verdicts {
    (standing & only(ruling) != 0) == (verdict == :stands)
      and (fallen & only(ruling) != 0) == (verdict == :fallen)
      and ((standing | fallen) & only(ruling) == 0) == (verdict == :undecided)
  }
}

proof fn compare_bits(a: Rulings, b: Rulings) {
  claim (a & ~b == 0) == every ruling in 0..16 {
    if has(a, ruling) { has(b, ruling) }
  }

  claim (a & b != 0) == any ruling in 0..16 { has(a, ruling) and has(b, ruling) }
}

proof fn is_consistent(verdicts: [Verdict], standing: Rulings, fallen: Rulings) {
  require is_part_of(verdicts, standing, fallen)
  claim standing & fallen == 0
}

proof fn tests_are_right(challengers: [Rulings], standing: Rulings, fallen: Rulings, ruling: Int) {
  require 0 <= ruling < challengers.size <= 16 and is_never_wrong(challengers, standing, fallen)
  claim if challengers[ruling] & ~fallen == 0 {
    is_never_wrong(challengers, standing | only(ruling), fallen)
  }

  claim if challengers[ruling] & standing != 0 {
    is_never_wrong(challengers, standing, fallen | only(ruling))
  }

  prove every board: Board {
    if mirrors(challengers, board) and is_judged(board) and challengers[ruling] & ~fallen == 0 {
      is_part_of(judge(board).verdicts, standing | only(ruling), fallen)
    }
  } by {
    tests_are_right_on(board, challengers, standing, fallen, ruling)
  }

  prove every board: Board {
    if mirrors(challengers, board) and is_judged(board) and challengers[ruling] & standing != 0 {
      is_part_of(judge(board).verdicts, standing, fallen | only(ruling))
    }
  } by {
    tests_are_right_on(board, challengers, standing, fallen, ruling)
  }
}

proof fn tests_are_right_on(
  board: Board,
  challengers: [Rulings],
  standing: Rulings,
  fallen: Rulings,
  ruling: Int,
) {
  spec verdicts = judge(board).verdicts

  require mirrors(challengers, board)
    and 0 <= ruling < board.size
    and is_part_of(judge(board).verdicts, standing, fallen)

  claim if challengers[ruling] & ~fallen == 0 {
    is_part_of(verdicts, standing | only(ruling), fallen)
  }

  claim if challengers[ruling] & standing != 0 {
    is_part_of(verdicts, standing, fallen | only(ruling))
  }

  same_challengers(challengers, board, ruling, standing, fallen)
}

// The two tests on bits are the two tests on the board.
proof fn same_challengers(
  challengers: [Rulings],
  board: Board,
  ruling: Int,
  standing: Rulings,
  fallen: Rulings,
) {
  require mirrors(challengers, board) and 0 <= ruling < board.size
  claim (challengers[ruling] & ~fallen == 0) == every c in board.challenges {
    if c.to == ruling { has(fallen, c.from) }
  }

  claim (challengers[ruling] & standing != 0)
    == any c in board.challenges { c.to == ruling and has(standing, c.from) }

  compare_bits(challengers[ruling], fallen)
  compare_bits(challengers[ruling], standing)
  prove every from in 0..16 {
    has(challengers[ruling], from) == board.has(Challenge { from, to: ruling })
  }
}

proof fn misses_nothing(challengers: [Rulings], board: Board, standing: Rulings, fallen: Rulings) {
  require mirrors(challengers, board) and is_closed(challengers, standing, fallen)
  require is_part_of(judge(board).verdicts, standing, fallen)
  claim is_all_of(judge(board).verdicts, standing, fallen)

  spec judgment = judge(board)
  prove every ruling, verdict in judgment.verdicts {
    (standing & only(ruling) != 0) == (verdict == :stands)
      and (fallen & only(ruling) != 0) == (verdict == :fallen)
      and ((standing | fallen) & only(ruling) == 0) == (verdict == :undecided)
  } by {
    is_reached(challengers, board, judgment, standing, fallen, ruling)
  }
}

// By induction on the step at which the real judge settled the ruling.
proof fn is_reached(
  challengers: [Rulings],
  board: Board,
  judgment: Judgment,
  standing: Rulings,
  fallen: Rulings,
  ruling: Int,
) {
  require mirrors(challengers, board) and is_closed(challengers, standing, fallen)
  require is_well_founded(board, judgment.verdicts, judgment.steps) and 0 <= ruling < board.size
  claim if judgment.verdicts[ruling] == :stands { has(standing, ruling) }
  claim if judgment.verdicts[ruling] == :fallen { has(fallen, ruling) }
  decreases judgment.steps[ruling] - Int.min_value()

  same_challengers(challengers, board, ruling, standing, fallen)
  prove every c in board.challenges {
    if judgment.steps[c.from] < judgment.steps[ruling] {
      (if judgment.verdicts[c.from] == :stands { has(standing, c.from) })
        and (if judgment.verdicts[c.from] == :fallen { has(fallen, c.from) })
    }
  } by {
    is_reached(challengers, board, judgment, standing, fallen, c.from)
  }
}

// What the search finds is a win, because toggling an appeal's bits does just what filing it would.

// The appeal fits a board of this size.
spec fn is_within(appeal: Appeal, size: Int) -> Bool {
  size <= 16
    and 0 <= appeal.challenge.from < size
    and 0 <= appeal.challenge.to < size
    and if appeal.instead_of is some(former) {
      0 <= former < size and former != appeal.challenge.to
    }
}

// The part of being in order that no other appeal can change.
spec fn is_allowed(appeal: Appeal, size: Int, petition: Petition) -> Bool {
  is_within(appeal, size)
    and appeal.challenge.from != appeal.challenge.to
    and not petition.seals(appeal.challenge.to)
    and if appeal.instead_of is some(former) { not petition.seals(former) }
}

// The part that other appeals can change.
spec fn applies(appeal: Appeal, challengers: [Rulings]) -> Bool {
  not shows(challengers, appeal.challenge)
    and if appeal.instead_of is some(to) {
      shows(challengers, Challenge { from: appeal.challenge.from, to })
    }
}

spec fn is_toggled(before: [Rulings], appeal: Appeal, after: [Rulings]) -> Bool {
  after.size == before.size and every c: Challenge {
    shows(after, c)
      == (shows(before, c)
        != (c.from == appeal.challenge.from
          and (c.to == appeal.challenge.to or appeal.instead_of == c.to)))
  }
}

spec fn wins_from(appeals: [Appeal], challengers: [Rulings], petition: Petition) -> Bool {
  every board: Board {
    if mirrors(challengers, board) { is_a_win(appeals, board, petition) }
  }
}

proof fn same_bits(a: [Rulings], b: [Rulings]) {
  require a.size == b.size <= 16 and every c: Challenge { shows(a, c) == shows(b, c) }
  claim a == b

  prove every to in 0..a.size { a[to] == b[to] } by {
    prove every from in 0..16 { has(a[to], from) == has(b[to], from) } by {
      prove shows(a, Challenge { from, to }) == shows(b, Challenge { from, to })
    }

    compare_bits(a[to], b[to])
    compare_bits(b[to], a[to])
  }
}

proof fn wins_after(
  first: Appeal,
  others: [Appeal],
  before: [Rulings],
  after: [Rulings],
  petition: Petition,
) {
  require is_allowed(first, before.size, petition) and applies(first, before)
  require is_toggled(before, first, after) and wins_from(others, after, petition)
  claim wins_from([first] + others, before, petition)
}

// The search misses nothing. Take any board that a winning game ends on as the goal. It has some
// challenges that are missing here, and each can be made by one appeal that's open at the start. An
// appeal that doesn't help now never will, so the search loses nothing by passing over it for good.

spec fn count_made_by(challengers: [Rulings], from: Int) -> Int {
  range_list(0, challengers.size).count(to => shows(challengers, Challenge { from, to }))
}

// How many of the goal's challenges are still missing.
spec fn distance(challengers: [Rulings], goal: Board) -> Int {
  goal.challenges.count(c => not shows(challengers, c))
}

// The appeal makes a missing challenge. It gives up one that the goal lacks, or else its ruling has
// fewer than it needs.
spec fn helps(appeal: Appeal, challengers: [Rulings], goal: Board) -> Bool {
  from = appeal.challenge.from
  goal.has(appeal.challenge) and applies(appeal, challengers) and match appeal.instead_of {
    some(to) => not goal.has(Challenge { from, to })
    none => count_made_by(challengers, from) < goal.count_made_by(from)
  }
}

spec fn can_reach(challengers: [Rulings], choices: [Appeal], goal: Board) -> Bool {
  challengers.size == goal.size <= 16
    and (every c: Challenge {
      if shows(challengers, c) { 0 <= c.from < goal.size }
    })
    and (every from in 0..goal.size {
      count_made_by(challengers, from) <= goal.count_made_by(from)
    })
    and (every appeal: Appeal {
      if helps(appeal, challengers, goal) { choices.has(appeal) }
    })
}

spec fn is_in_reach(
  count: Int,
  choices: [Appeal],
  challengers: [Rulings],
  petition: Petition,
  goal: Board,
) -> Bool {
  is_judged(goal)
    and petition.is_granted_on(goal)
    and can_reach(challengers, choices, goal)
    and distance(challengers, goal) == count
}

// The list has every appeal that could be aimed at a ruling before `end`.
spec fn lists_all_before(end: Int, appeals: [Appeal], board: Board) -> Bool {
  every appeal: Appeal {
    Challenge { from, to } = appeal.challenge
    if 0 <= to < end
        and 0 <= from < board.size
        and (if appeal.instead_of is some(former) { board.has(Challenge { from, to: former }) }) {
      appeals.has(appeal)
    }
  }
}

proof fn count_is_less(size: Int, f: fn(Int) -> Bool, g: fn(Int) -> Bool, odd_one: Int) {
  require every n in 0..size {
    if f(n) { g(n) }
  }

  claim range_list(0, size).count(f) <= range_list(0, size).count(g)
  claim if 0 <= odd_one < size and g(odd_one) and not f(odd_one) {
    range_list(0, size).count(f) < range_list(0, size).count(g)
  }

  decreases max(size, 0)

  if size > 0 { count_is_less(size - 1, f, g, odd_one) }
}

proof fn rival_is_reachable(rival: Hearing, challengers: [Rulings], choices: [Appeal]) {
  require mirrors(challengers, rival.original)
  require every appeal: Appeal {
    choices.has(appeal) == is_in_order(appeal, rival.original, rival.petition)
  }

  claim can_reach(challengers, choices, rival.board)
  claim 0 <= distance(challengers, rival.board) <= rival.appeals.size
}

// With nothing missing, there's nothing extra either, since no ruling has too many challenges.
proof fn has_arrived(challengers: [Rulings], choices: [Appeal], goal: Board) {
  require can_reach(challengers, choices, goal) and distance(challengers, goal) == 0
  claim mirrors(challengers, goal)

  prove every c: Challenge {
    if shows(challengers, c) { goal.has(c) }
  } by {
    prove count_made_by(challengers, c.from) <= goal.count_made_by(c.from)

    count_is_less(
      goal.size,
      to => goal.has(Challenge { from: c.from, to }),
      to => shows(challengers, Challenge { from: c.from, to }),
      c.to,
    )
  }
}

// While a challenge is missing, some appeal helps.
proof fn needs_a_choice(challengers: [Rulings], choices: [Appeal], goal: Board) {
  require can_reach(challengers, choices, goal) and distance(challengers, goal) > 0
  claim choices.size > 0

  if goal.challenges.first_where(c => not shows(challengers, c)) is some(challenge) {
    spec from = challenge.from
    if range_list(0, goal.size).first_where(
      to => shows(challengers, Challenge { from, to }) and not goal.has(Challenge { from, to })
    ) is some(extra) {
      prove helps(Appeal { challenge, instead_of: extra }, challengers, goal)
    } else {
      count_is_less(
        goal.size,
        to => shows(challengers, Challenge { from, to }),
        to => goal.has(Challenge { from, to }),
        challenge.to,
      )
      prove helps(Appeal { challenge }, challengers, goal)
    }
  }
}

proof fn takes_first(before: [Rulings], choices: [Appeal], after: [Rulings], goal: Board) {
  require can_reach(before, choices, goal) and choices.size > 0 and helps(choices[0], before, goal)
  require is_toggled(before, choices[0], after)
  claim can_reach(after, choices[1..], goal) and distance(after, goal) == distance(before, goal) - 1

  spec first = choices[0]
  prove every from in 0..goal.size {
    count_made_by(after, from)
      == count_made_by(before, from)
        + Int(from == first.challenge.from and first.instead_of is none)
  } by {
    count_after(before, first, after, from)
  }
}

proof fn count_after(before: [Rulings], appeal: Appeal, after: [Rulings], from: Int) {
  require applies(appeal, before)
    and is_toggled(before, appeal, after)
    and 0 <= appeal.challenge.to < before.size
  claim count_made_by(after, from)
    == count_made_by(before, from)
      + Int(from == appeal.challenge.from and appeal.instead_of is none)

  spec rulings = range_list(0, before.size)
  spec target = appeal.challenge.to
  if from == appeal.challenge.from {
    count_differs_at(
      rulings,
      target,
      to => shows(before, Challenge { from, to }) or to == target,
      to => shows(before, Challenge { from, to }),
    )
    count_differs_at(
      rulings,
      appeal.instead_of else target,
      to => shows(before, Challenge { from, to }) or to == target,
      to => shows(after, Challenge { from, to }),
    )
  }
}
