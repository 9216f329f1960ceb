// Why the search is right.
part of search

spec fn has(rulings: Rulings, ruling: Int) -> Bool {
  opaque
  0 <= ruling < 16 and (rulings >> ruling) & 1 == 1
}

// The bits have this challenge.
spec fn shows(challengers: [Rulings], c: Challenge) -> Bool {
  0 <= c.to < challengers.size and has(challengers[c.to], c.from)
}

// The bits and the board have the same challenges.
spec fn mirrors(challengers: [Rulings], board: Board) -> Bool {
  challengers.size == board.size
    and board.size <= 16
    and every c: Challenge { shows(challengers, c) == board.has(c) }
}

// Each verdict that the quick judge has reached is the real judge's too.
spec fn is_never_wrong(challengers: [Rulings], standing: Rulings, fallen: Rulings) -> Bool {
  every board: Board {
    if mirrors(challengers, board) and is_judged(board) {
      is_part_of(judge(board).verdicts, standing, fallen)
    }
  }
}

spec fn is_part_of(verdicts: [Verdict], standing: Rulings, fallen: Rulings) -> Bool {
  every ruling in 0..16 {
    (if has(standing, ruling) { verdicts.get(ruling) == :stands })
      and (if has(fallen, ruling) { verdicts.get(ruling) == :fallen })
  }
}

// Neither test settles anything more.
spec fn is_closed(challengers: [Rulings], standing: Rulings, fallen: Rulings) -> Bool {
  every ruling, against in challengers {
    (if against & ~fallen == 0 { has(standing, ruling) })
      and (if against & standing != 0 { has(fallen, ruling) })
  }
}

// The quick judge has reached all of these verdicts, and no others.
spec fn is_all_of(verdicts: [Verdict], standing: Rulings, fallen: Rulings) -> Bool {
  verdicts.size <= 16 and every ruling, verdict in verdicts {
    (standing & only(ruling) != 0) == (verdict == :stands)
      and (fallen & only(ruling) != 0) == (verdict == :fallen)
      and ((standing | fallen) & only(ruling) == 0) == (verdict == :undecided)
  }
}

proof fn compare_bits(a: Rulings, b: Rulings) {
  claim (a & ~b == 0) == every ruling in 0..16 {
    if has(a, ruling) { has(b, ruling) }
  }

  claim (a & b != 0) == any ruling in 0..16 { has(a, ruling) and has(b, ruling) }
}

proof fn change_bit(rulings: Rulings, ruling: Int) {
  require 0 <= ruling < 16
  claim (rulings & only(ruling) != 0) == has(rulings, ruling)
  claim every other: Int {
    has(rulings | only(ruling), other) == (has(rulings, other) or other == ruling)
  }

  claim every other: Int {
    has(rulings ^ only(ruling), other) == (has(rulings, other) != (other == ruling))
  }
}

proof fn is_consistent(verdicts: [Verdict], standing: Rulings, fallen: Rulings) {
  require is_part_of(verdicts, standing, fallen)
  claim standing & fallen == 0

  compare_bits(standing, fallen)
}

proof fn is_still(stood: Rulings, fell: Rulings, standing: Rulings, fallen: Rulings) {
  require stood & ~standing == 0 and fell & ~fallen == 0 and standing & fallen == 0
  require standing | fallen == stood | fell
  claim standing == stood and fallen == fell
}

proof fn tests_are_right(challengers: [Rulings], standing: Rulings, fallen: Rulings, ruling: Int) {
  require 0 <= ruling < challengers.size <= 16 and is_never_wrong(challengers, standing, fallen)
  claim if challengers[ruling] & ~fallen == 0 {
    is_never_wrong(challengers, standing | only(ruling), fallen)
  }

  claim if challengers[ruling] & standing != 0 {
    is_never_wrong(challengers, standing, fallen | only(ruling))
  }

  prove every board: Board {
    if mirrors(challengers, board) and is_judged(board) and challengers[ruling] & ~fallen == 0 {
      is_part_of(judge(board).verdicts, standing | only(ruling), fallen)
    }
  } by {
    tests_are_right_on(board, challengers, standing, fallen, ruling)
  }

  prove every board: Board {
    if mirrors(challengers, board) and is_judged(board) and challengers[ruling] & standing != 0 {
      is_part_of(judge(board).verdicts, standing, fallen | only(ruling))
    }
  } by {
    tests_are_right_on(board, challengers, standing, fallen, ruling)
  }
}

proof fn tests_are_right_on(
  board: Board,
  challengers: [Rulings],
  standing: Rulings,
  fallen: Rulings,
  ruling: Int,
) {
  spec verdicts = judge(board).verdicts

  require mirrors(challengers, board)
    and 0 <= ruling < board.size
    and is_part_of(judge(board).verdicts, standing, fallen)

  claim if challengers[ruling] & ~fallen == 0 {
    is_part_of(verdicts, standing | only(ruling), fallen)
  }

  claim if challengers[ruling] & standing != 0 {
    is_part_of(verdicts, standing, fallen | only(ruling))
  }

  same_challengers(challengers, board, ruling, standing, fallen)
  prove if challengers[ruling] & ~fallen == 0 { verdicts[ruling] == :stands }
  prove if challengers[ruling] & standing != 0 { verdicts[ruling] == :fallen }
  change_bit(standing, ruling)
  change_bit(fallen, ruling)
}

// The two tests on bits are the two tests on the board.
proof fn same_challengers(
  challengers: [Rulings],
  board: Board,
  ruling: Int,
  standing: Rulings,
  fallen: Rulings,
) {
  require mirrors(challengers, board) and 0 <= ruling < board.size
  claim (challengers[ruling] & ~fallen == 0) == every c in board.challenges {
    if c.to == ruling { has(fallen, c.from) }
  }

  claim (challengers[ruling] & standing != 0)
    == any c in board.challenges { c.to == ruling and has(standing, c.from) }

  compare_bits(challengers[ruling], fallen)
  compare_bits(challengers[ruling], standing)
  prove every from in 0..16 {
    has(challengers[ruling], from) == board.has(Challenge { from, to: ruling })
  }

  prove every c in board.challenges { shows(challengers, c) }
}

proof fn misses_nothing(challengers: [Rulings], board: Board, standing: Rulings, fallen: Rulings) {
  require mirrors(challengers, board) and is_closed(challengers, standing, fallen)
  require is_part_of(judge(board).verdicts, standing, fallen)
  claim is_all_of(judge(board).verdicts, standing, fallen)

  spec judgment = judge(board)
  prove every ruling, verdict in judgment.verdicts {
    (standing & only(ruling) != 0) == (verdict == :stands)
      and (fallen & only(ruling) != 0) == (verdict == :fallen)
      and ((standing | fallen) & only(ruling) == 0) == (verdict == :undecided)
  } by {
    is_reached(challengers, board, judgment, standing, fallen, ruling)
    change_bit(standing, ruling)
    change_bit(fallen, ruling)
  }
}

// By induction on the step at which the real judge settled the ruling.
proof fn is_reached(
  challengers: [Rulings],
  board: Board,
  judgment: Judgment,
  standing: Rulings,
  fallen: Rulings,
  ruling: Int,
) {
  require mirrors(challengers, board) and is_closed(challengers, standing, fallen)
  require is_well_founded(board, judgment.verdicts, judgment.steps) and 0 <= ruling < board.size
  claim if judgment.verdicts[ruling] == :stands { has(standing, ruling) }
  claim if judgment.verdicts[ruling] == :fallen { has(fallen, ruling) }
  decreases judgment.steps[ruling] - Int.min_value()

  same_challengers(challengers, board, ruling, standing, fallen)
  prove every c in board.challenges {
    if judgment.steps[c.from] < judgment.steps[ruling] {
      (if judgment.verdicts[c.from] == :stands { has(standing, c.from) })
        and (if judgment.verdicts[c.from] == :fallen { has(fallen, c.from) })
    }
  } by {
    is_reached(challengers, board, judgment, standing, fallen, c.from)
  }
}

// The appeal fits a board of this size.
spec fn is_within(appeal: Appeal, size: Int) -> Bool {
  size <= 16
    and 0 <= appeal.challenge.from < size
    and 0 <= appeal.challenge.to < size
    and if appeal.instead_of is some(former) {
      0 <= former < size and former != appeal.challenge.to
    }
}

// The part of being in order that no other appeal can change.
spec fn is_allowed(appeal: Appeal, size: Int, petition: Petition) -> Bool {
  is_within(appeal, size)
    and appeal.challenge.from != appeal.challenge.to
    and not petition.seals(appeal.challenge.to)
    and if appeal.instead_of is some(former) { not petition.seals(former) }
}

// The part that other appeals can change.
spec fn applies(appeal: Appeal, challengers: [Rulings]) -> Bool {
  not shows(challengers, appeal.challenge)
    and if appeal.instead_of is some(to) {
      shows(challengers, Challenge { from: appeal.challenge.from, to })
    }
}

spec fn is_toggled(before: [Rulings], appeal: Appeal, after: [Rulings]) -> Bool {
  after.size == before.size and every c: Challenge {
    shows(after, c)
      == (shows(before, c)
        != (c.from == appeal.challenge.from
          and (c.to == appeal.challenge.to or appeal.instead_of == c.to)))
  }
}

spec fn wins_from(appeals: [Appeal], challengers: [Rulings], petition: Petition) -> Bool {
  every board: Board {
    if mirrors(challengers, board) { is_a_win(appeals, board, petition) }
  }
}

proof fn same_bits(a: [Rulings], b: [Rulings]) {
  require a.size == b.size and every c: Challenge { shows(a, c) == shows(b, c) }
  claim a == b

  prove every to in 0..a.size { a[to] == b[to] } by {
    prove every from in 0..16 { has(a[to], from) == has(b[to], from) } by {
      prove shows(a, Challenge { from, to }) == shows(b, Challenge { from, to })
    }

    compare_bits(a[to], b[to])
    compare_bits(b[to], a[to])
  }
}

proof fn wins_after(
  first: Appeal,
  others: [Appeal],
  before: [Rulings],
  after: [Rulings],
  petition: Petition,
) {
  require is_allowed(first, before.size, petition) and applies(first, before)
  require is_toggled(before, first, after) and wins_from(others, after, petition)
  claim wins_from([first] + others, before, petition)

  prove every board: Board {
    if mirrors(before, board) { is_a_win([first] + others, board, petition) }
  } by {
    prove is_in_order(first, board, petition)
    prove every next: Board {
      if is_after(board, first, next) { is_a_win(others, next, petition) }
    } by {
      prove mirrors(after, next)
    }

    prove ([first] + others)[1..] == others
  }
}
