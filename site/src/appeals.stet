// What an appeal may do to the board.
import json { Json }
import ./board { Board, Challenge }
import ./petition { Petition }
import ./verdicts { is_judged, judge }

part proofs/appeals

// Every appeal makes one new challenge. A redirect also gives up the challenge that the same ruling
// had aimed at `instead_of`.
pub data Appeal { challenge: Challenge, instead_of: Int? = none }
pub Appeal is Json

pub fn Appeal.add(from: Int, to: Int) -> Appeal { Appeal { challenge: Challenge { from, to } } }

pub fn Appeal.redirect(from: Int, instead_of: Int, to: Int) -> Appeal {
  Appeal { challenge: Challenge { from, to }, instead_of }
}

pub fn Appeal.given_up(self) -> Challenge? {
  Challenge { from: @challenge.from, to: try @instead_of }
}

// The rules allow this appeal.
pub spec fn is_in_order(appeal: Appeal, board: Board, petition: Petition) -> Bool {
  made = appeal.challenge
  0 <= made.from < board.size
    and 0 <= made.to < board.size
    and made.from != made.to
    and not board.has(made)
    and not petition.seals(made.to)
    and if appeal.instead_of is some(target) {
      board.has(Challenge { from: made.from, to: target }) and not petition.seals(target)
    }
}

// The appeal's own change is the only difference between the two boards.
pub spec fn is_after(before: Board, appeal: Appeal, after: Board) -> Bool {
  made = appeal.challenge
  after.size == before.size and every c: Challenge {
    after.has(c)
      == (c == made or (before.has(c) and not (c.from == made.from and appeal.instead_of == c.to)))
  }
}

// Each of these appeals is in order when its turn comes, and the petition is granted at the end.
pub spec fn is_a_win(appeals: [Appeal], board: Board, petition: Petition) -> Bool {
  if appeals.size == 0 {
    return if is_judged(board) { petition.is_granted_on(board) }
  }

  is_in_order(appeals[0], board, petition) and every next: Board {
    if is_after(board, appeals[0], next) { is_a_win(appeals[1..], next, petition) }
  }
}

pub type Objection = challenges_itself | already_made | sealed(Int) | not_on_board

// Why the clerk won't accept an appeal, or none if it's in order.
pub fn objection_to(appeal: Appeal, board: Board, petition: Petition) -> Objection? {
  claim (result is none) == is_in_order(appeal, board, petition)

  if appeal.given_up() is some(former) {
    if not board.has(former) { return :not_on_board }
    if petition.seals(former.to) { return :sealed(former.to) }
  }

  challenge = appeal.challenge
  if challenge.from == challenge.to { return :challenges_itself }
  if not board.can_hold(challenge) { return :not_on_board }
  if board.has(challenge) { return :already_made }
  if petition.seals(challenge.to) { return :sealed(challenge.to) }
  none
}

// One attempt at a petition: the board as it began, the appeals so far, and the board as it is.
pub type Hearing {
  pub readonly petition: Petition,
  pub readonly original: Board,
  pub readonly appeals: List<Appeal>,
  pub readonly board: Board,
}
  claim @board.size == @original.size and @petition.is_about(@board.size)
  // However many appeals are filed, a sealed ruling has just the challengers that it began with.
  claim every c: Challenge {
    if @petition.seals(c.to) { @board.has(c) == @original.has(c) }
  }
  // No challenge comes or goes for free. Each change is the work of an appeal that was counted.
  claim every c in @board.challenges {
    @original.has(c) or any appeal in @appeals { appeal.challenge == c }
  }
  claim every c in @original.challenges {
    @board.has(c) or any appeal in @appeals { appeal.given_up() == c }
  }
  // Each new challenge takes an appeal of its own.
  claim @board.challenges.count(c => not @original.has(c)) <= @appeals.size
  // A ruling's challenge can be moved, but never dropped.
  claim every ruling in 0..@board.size {
    @board.count_made_by(ruling) >= @original.count_made_by(ruling)
  }

pub fn Hearing.new(board: Board, petition: Petition) -> Hearing {
  require petition.requests.all(request => 0 <= request.ruling < board.size)
  claim result.board == board and result.original == board and result.appeals.is_empty()
  claim result.petition == petition

  Hearing { petition, original: board, appeals: [], board }
}

// Files an appeal, or fails with the clerk's Objection.
pub fn Hearing.file(edit self, appeal: Appeal) {
  claim succeeds == is_in_order(appeal, old @board, old @petition)
  claim if fails { identical(self, old self) }
  claim @petition == old @petition and @original == old @original
  claim if succeeds { @appeals == old @appeals + [appeal] }
  claim if succeeds { is_after(old @board, appeal, @board) }

  if objection_to(appeal, @board, @petition) is some(objection) { fail objection }
  if appeal.given_up() is some(former) { @board.remove(former) }
  @board.add(appeal.challenge)
  @appeals.push(appeal)
  prove every ruling in 0..@board.size {
    @board.count_made_by(ruling) >= (old @board).count_made_by(ruling)
  } by {
    keeps_count(old @board, appeal, @board, @petition, ruling)
  }
}

// This game began from that board, and has got that petition granted.
pub spec fn Hearing.has_won_from(self, board: Board, petition: Petition) -> Bool {
  @original == board
    and @petition == petition
    and is_judged(@board)
    and petition.is_granted_on(@board)
}

pub fn Hearing.is_won(self) -> Bool {
  claim result == @petition.is_granted_on(@board)

  @petition.is_granted(judge(@board).verdicts)
}

// The challenges that are on the board only because of the player's appeals.
pub fn Hearing.new_challenges(self) -> List<Challenge> {
  @board.challenges.filter(c => not @original.has(c))
}
