// Lemmas about filing appeals.
part of appeals

// A ruling gains a challenge for each that it gives up.
proof fn keeps_count(before: Board, appeal: Appeal, after: Board, petition: Petition, from: Int) {
  require is_in_order(appeal, before, petition) and is_after(before, appeal, after)
  claim after.count_made_by(from) >= before.count_made_by(from)

  spec rulings = range_list(0, before.size)
  spec target = appeal.challenge.to
  if from == appeal.challenge.from {
    count_differs_at(
      rulings,
      target,
      to => before.has(Challenge { from, to }) or to == target,
      to => before.has(Challenge { from, to }),
    )
  }
}
