// The way back for a player who can no longer make par: the fewest withdrawals after which they
// can.
import ./appeals { Hearing }
import ./cases { Case }
import ./par { can_make_par }
import ./record { withdraw }

// Some withdrawals, one after another. `first` is the position of the filing that goes first.
pub data Retreat { first: Int, withdrawals: Int, left: Hearing }

// That many withdrawals, each allowed in its turn, lead from the one hearing to the other.
spec fn leads_back(from: Hearing, first: Int, withdrawals: Int, left: Hearing) -> Bool {
  if withdrawals <= 1 { return withdrawals == 1 and is_withdrawal(from, first, left) }

  any before: Hearing {
    leads_back(from, first, withdrawals - 1, before)
      and any at in 0..before.appeals.size { is_withdrawal(before, at, left) }
  }
}

spec fn is_withdrawal(before: Hearing, at: Int, left: Hearing) -> Bool {
  0 <= at < before.appeals.size
    and withdraw(before, at) returns _
    and withdraw(before, at) is :heard(it)
    and identical(it, left)
}

spec fn is_way_back(retreat: Retreat, case: Case, from: Hearing) -> Bool {
  leads_back(from, retreat.first, retreat.withdrawals, retreat.left)
    and can_make_par(case, retreat.left) returns _
    and can_make_par(case, retreat.left)
}

// This may try every subset of the filings, so it's only for a few of them.
pub fn way_back(case: Case, hearing: Hearing) -> Retreat {
  claim is_way_back(result, case, hearing)

  // No way back is shorter, and none that's as short begins with a later filing.
  claim every rival: Retreat {
    if is_way_back(rival, case, hearing) {
      rival.withdrawals > result.withdrawals
        or (rival.withdrawals == result.withdrawals and rival.first <= result.first)
    }
  }

  var retreats = first_withdrawals(hearing)
  for count in 1..=hearing.appeals.size {
    invariant are_all_of(retreats, hearing, count)
    invariant every rival: Retreat {
      if is_way_back(rival, case, hearing) { rival.withdrawals >= count }
    }

    far_enough = retreats.filter(retreat => can_make_par(case, retreat.left))
    if far_enough.max_by(retreat => retreat.first) is some(latest) { return latest }
    retreats = one_further(retreats)
  }

  panic("par can be made from the opening board")
}

// Each of these is that many withdrawals, and they end wherever that many can, beginning as late as
// they can.
spec fn are_all_of(retreats: [Retreat], from: Hearing, count: Int) -> Bool {
  (every it in retreats {
    it.withdrawals == count and leads_back(from, it.first, count, it.left)
  })
    and every first: Int, left: Hearing {
      if leads_back(from, first, count, left) { covers(retreats, first, left) }
    }
}

spec fn covers(retreats: [Retreat], first: Int, left: Hearing) -> Bool {
  any it in retreats { it.first >= first and identical(it.left, left) }
}

fn first_withdrawals(hearing: Hearing) -> List<Retreat> {
  claim are_all_of(result, hearing, 1)

  var retreats = List<Retreat>()
  for first in reverse 0..hearing.appeals.size {
    if withdraw(hearing, first) is :heard(left) {
      retreats.push(Retreat { first, withdrawals: 1, left })
    }
  }

  retreats
}

// Many orders of withdrawing leave the same filings, and one of them is enough.
fn one_further(retreats: [Retreat]) -> List<Retreat> {
  claim every it in result { goes_on_from(retreats, it) }
  claim every retreat in retreats { covers_next(result, retreat) }

  var further = List<Retreat>()
  for done, retreat in retreats {
    steps = first_withdrawals(retreat.left)
    for tried, step in steps {
      invariant every it in further { goes_on_from(retreats, it) }
      invariant every earlier in retreats[..done] { covers_next(further, earlier) }
      invariant every earlier in steps[..tried] { covers(further, retreat.first, earlier.left) }

      if further.any(it => it.first >= retreat.first and it.left == step.left) { continue }
      further.push(Retreat {
        first: retreat.first,
        withdrawals: retreat.withdrawals + 1,
        left: step.left,
      })
    }
  }

  further
}

spec fn goes_on_from(retreats: [Retreat], longer: Retreat) -> Bool {
  any it in retreats {
    it.first == longer.first
      and it.withdrawals + 1 == longer.withdrawals
      and any at in 0..it.left.appeals.size { is_withdrawal(it.left, at, longer.left) }
  }
}

spec fn covers_next(retreats: [Retreat], shorter: Retreat) -> Bool {
  every at: Int, left: Hearing {
    if is_withdrawal(shorter.left, at, left) { covers(retreats, shorter.first, left) }
  }
}
