// A race's closed ballots, and what's made of them once it has ended.
import ./judge
import ./picture
import ./race { Board, Square }

// A ballot that has closed: the board as it stood, and the move that was played.
pub data Ballot { board: Board, played: Square } where board.is_legal(:gallery, played)

// One person's counted vote, direct or lent. `ballot` is an index among its race's closed ballots.
pub data Vote { ballot: Size, square: Square, is_direct: Bool }

pub type Judgment { pub readonly ballot: Ballot, pub readonly right_moves: List<Square> }

pub fn Judgment.new(ballot: Ballot) -> Judgment {
  board = ballot.board
  right_moves = board.moves(:gallery).filter(square => judge.is_right(board, square))
  Judgment { ballot, right_moves }
}

pub fn Judgment.is_right(self, square: Square) -> Bool { @right_moves.has(square) }

// Whether the ballot offered both a right move and a wrong one.
pub fn Judgment.mattered(self) -> Bool {
  not @right_moves.is_empty() and @ballot.board.moves(:gallery).any(square => not @is_right(square))
}

// Whether the vote was right, or none if its ballot didn't matter.
pub fn Vote.verdict(self, review: [Judgment]) -> Bool? {
  judgment = review[@ballot]
  if judgment.mattered() { judgment.is_right(@square) } else { none }
}

fn Judgment.word_for(self, square: Square) -> Str {
  if @is_right(square) { "right" } else { "wrong" }
}

// Sums a race up for one reader, whose votes in it these were.
pub fn summarize(review: [Judgment], votes: [Vote]) -> Text {
  mattered = review.count(judgment => judgment.mattered())
  var text =
    "Ballots that mattered: {mattered} of {review.size}. Type review and a number to see one."
  for at, judgment in review {
    if not judgment.mattered() { continue }
    Ballot { board, played } = judgment.ballot
    move = picture.describe_move(board, played)
    text.add("\n  Ballot {at + 1} was {judgment.word_for(played)}: {move}")
  }

  counted = votes.count(vote => vote.verdict(review) is not none)
  right = votes.count(vote => vote.verdict(review) == true)
  if counted > 0 { text.add("\nYour vote was right in {right} of {counted}.") }
  text
}

// Shows a ballot as it stood. `advisers` lists those who voted directly for a move, in order.
pub fn Judgment.show(self, advisers: fn(Square) -> List<Text>) -> Text {
  Ballot { board, played } = @ballot
  var text = picture.draw(board)
  for square in board.moves(:gallery) {
    text.add("\n  {picture.describe_move(board, square)}: {@word_for(square)}")
    names = advisers(square)
    if not names.is_empty() { text.add(" ({names.join(", ")})") }
  }

  "{text}\nThe gallery played {picture.describe_move(board, played)}."
}
