// The board: some rulings, which are known by their positions, and the challenges between them.
import json { Json }

// The ruling `from` overturns the ruling `to`, for as long as `from` itself stands.
pub data Challenge { from: Int, to: Int }
pub Challenge is Json

pub type Board { pub readonly size: Size, pub readonly challenges: List<Challenge> }
  // Every challenge joins two different rulings that are on the board.
  claim every c in @challenges { 0 <= c.from < @size and 0 <= c.to < @size and c.from != c.to }
  // A ruling can't challenge the same ruling twice.
  claim every later in 0..@challenges.size {
    every earlier in 0..later { @challenges[earlier] != @challenges[later] }
  }

pub fn Board.new(size: Size) -> Board {
  claim result.size == size and result.challenges.is_empty()

  Board { size, challenges: [] }
}

// Builds a board from pairs of a challenger and its target.
pub fn Board.of(size: Size, pairs: [(Int, Int)]) -> Board {
  claim result.size == size
  claim result.challenges == pairs.map(((from, to)) => Challenge { from, to })

  var board = Board(size)
  for (from, to) in pairs {
    challenge = Challenge { from, to }
    if not board.can_hold(challenge) or board.has(challenge) { panic("a challenge doesn't fit") }
    board.add(challenge)
  }

  board
}

pub fn Board.has(self, challenge: Challenge) -> Bool { @challenges.has(challenge) }

pub fn Board.can_hold(self, challenge: Challenge) -> Bool {
  0 <= challenge.from < @size and 0 <= challenge.to < @size and challenge.from != challenge.to
}

pub fn Board.add(edit self, challenge: Challenge) {
  proved require @can_hold(challenge) and not @has(challenge)
  claim @size == old @size and @challenges == old @challenges + [challenge]

  @challenges.push(challenge)
}

pub fn Board.remove(edit self, challenge: Challenge) {
  claim @size == old @size and @challenges == (old @challenges).filter(c => c != challenge)
  claim every c: Challenge { @has(c) == (old @has(c) and c != challenge) }

  @challenges.retain(c => c != challenge)
}

// The two boards have the same challenges, in any order.
pub spec fn Board.is_like(self, other: Board) -> Bool {
  @size == other.size and every c: Challenge { @has(c) == other.has(c) }
}

// How many rulings this one challenges.
pub spec fn Board.count_made_by(self, from: Int) -> Int {
  range_list(0, @size).count(to => @has(Challenge { from, to }))
}

// The challenges that are aimed at a ruling.
pub fn Board.against(self, ruling: Int) -> List<Challenge> {
  @challenges.filter(c => c.to == ruling)
}
