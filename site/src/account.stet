// The opinion's account of the filings: what each one was, and what it did in its turn.
import ./appeals { Appeal, Hearing }
import ./board { Board, Challenge }
import ./course { Course, Proceedings }
import ./effects { Effect, effect_between }

// The opinion may cite only what's on the board. So of a challenge that's no longer there, it's
// told just the challenger.
pub type Mention = cited(Challenge) | moved(challenger: Int)

pub data Item { is_redirect: Bool, mention: Mention, effect: Effect }

// The item says what kind of filing this was, and as much of its challenge as the board allows.
spec fn Item.tells_of(self, appeal: Appeal, board: Board) -> Bool {
  @is_redirect == (appeal.instead_of is not none) and match @mention {
    :cited(challenge) => challenge == appeal.challenge
    :moved(challenger) => challenger == appeal.challenge.from and not board.has(appeal.challenge)
  }
}

pub fn account_of(hearing: Hearing) -> List<Item> {
  // There's one item for each filing on the record, in the record's order.
  claim result.size == hearing.appeals.size
  claim every at, item in result { item.tells_of(hearing.appeals[at], hearing.board) }

  // It cites only challenges that really exist on the board, and leaves out none of the player's.
  claim every item in result {
    if item.mention is :cited(c) { hearing.board.has(c) }
  }

  claim every c in hearing.board.challenges {
    hearing.original.has(c) or any item in result { item.mention == :cited(c) }
  }

  // The figures compare the boards on either side of a filing, when all are made in order.
  claim any course: Course {
    course.follows(hearing.appeals, hearing.petition)
      and course.boards[0] == hearing.original
      and every at, item in result {
        item.effect.is_between(course.boards[at], course.boards[at + 1])
      }
  }

  var so_far = Proceedings(hearing.original, hearing.petition)
  var items = List<Item>()
  for appeal in hearing.appeals {
    invariant every at, item in items {
      item.effect.is_between(so_far.course.boards[at], so_far.course.boards[at + 1])
    }

    before = copy so_far.hearing.board
    so_far.file(appeal) catch _ { panic("it was accepted before") }
    made = appeal.challenge
    items.push(Item {
      is_redirect: appeal.instead_of is not none,
      mention: if hearing.board.has(made) { :cited(made) } else { :moved(made.from) },
      effect: effect_between(before, so_far.hearing.board),
    })
  }

  prove so_far.course.follows(hearing.appeals, hearing.petition)
  items
}
