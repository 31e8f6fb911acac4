// A race's closed ballots, and what's made of them once it has ended.
import ./judge
import ./race { Board, Square }

// A ballot that has closed: the board as it stood, and the move that was played.
pub data Ballot { board: Board, played: Square } where board.is_legal(:gallery, played)

// One person's counted vote, direct or lent. `ballot` is an index among its race's closed ballots.
pub data Vote { ballot: Size, square: Square, is_direct: Bool }

pub type Judgment { pub readonly ballot: Ballot, pub readonly right_moves: List<Square> }

pub fn Judgment.new(ballot: Ballot) -> Judgment {
  board = ballot.board
  right_moves = board.moves(:gallery).filter(square => judge.is_right(board, square))
  Judgment { ballot, right_moves }
}

pub fn Judgment.is_right(self, square: Square) -> Bool { @right_moves.has(square) }

// Whether the ballot offered both a right move and a wrong one.
pub fn Judgment.mattered(self) -> Bool {
  not @right_moves.is_empty() and @ballot.board.moves(:gallery).any(square => not @is_right(square))
}

// Whether the vote was right, or none if its ballot didn't matter.
pub fn Vote.verdict(self, review: [Judgment]) -> Bool? {
  judgment = review[@ballot]
  if judgment.mattered() { judgment.is_right(@square) } else { none }
}
