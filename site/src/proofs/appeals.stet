// Lemmas about filing appeals.
part of appeals

// Each appeal is in order on one of the boards, and leads to the next.
pub spec fn is_a_game(appeals: [Appeal], boards: [Board], petition: Petition) -> Bool {
  boards.size == appeals.size + 1 and every at, appeal in appeals {
    is_in_order(appeal, boards[at], petition) and is_after(boards[at], appeal, boards[at + 1])
  }
}

// A game that ended with the petition granted can be played again, with the same result.
pub proof fn can_be_replayed(appeals: [Appeal], boards: [Board], start: Board, petition: Petition) {
  require is_a_game(appeals, boards, petition) and start.is_like(boards[0])
  require is_judged(boards[appeals.size]) and petition.is_granted_on(boards[appeals.size])
  claim is_a_win(appeals, start, petition)
  decreases appeals.size

  if appeals.size == 0 {
    if is_judged(start) { order_is_ignored(start, boards[0]) }
  } else {
    prove every next: Board {
      if is_after(start, appeals[0], next) { is_a_win(appeals[1..], next, petition) }
    } by {
      can_be_replayed(appeals[1..], boards[1..], next, petition)
    }
  }
}

// A ruling gains a challenge for each that it gives up.
proof fn keeps_count(before: Board, appeal: Appeal, after: Board, petition: Petition, from: Int) {
  require is_in_order(appeal, before, petition) and is_after(before, appeal, after)
  claim after.count_made_by(from) >= before.count_made_by(from)

  spec rulings = range_list(0, before.size)
  spec target = appeal.challenge.to
  if from == appeal.challenge.from {
    count_differs_at(
      rulings,
      target,
      to => before.has(Challenge { from, to }) or to == target,
      to => before.has(Challenge { from, to }),
    )
    count_differs_at(
      rulings,
      appeal.instead_of else target,
      to => before.has(Challenge { from, to }) or to == target,
      to => after.has(Challenge { from, to }),
    )
  }
}
