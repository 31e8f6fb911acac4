// A race's closed ballots, and what's made of them once it has ended.
import ./judge
import ./picture
import ./race { Board, Square }

// A ballot that has closed: the board as it stood, and the move that was played.
pub data Ballot { board: Board, played: Square } where board.has_stack(:gallery, played)

// One person's counted vote, direct or lent. `ballot` is an index among its race's closed ballots.
pub data Vote { ballot: Size, square: Square, is_direct: Bool }

// Whether each of the votes is in one of a race's first `count` ballots.
pub spec fn are_within(votes: [Vote], count: Int) -> Bool {
  every vote in votes { vote.ballot < count }
}

pub type Judgment { pub readonly ballot: Ballot, pub readonly right_moves: List<Square> }
  // A move is called right just when the gallery can force a win with it.
  claim is_exact(@ballot.board, @right_moves)

spec fn is_exact(board: Board, right_moves: [Square]) -> Bool {
  opaque

  every square: Square { right_moves.has(square) == judge.forces_win(board, square) }
}

// Whether the gallery has both a move that forces a win, and one that doesn't.
spec fn offers_both(board: Board) -> Bool {
  opaque

  (any square: Square { judge.forces_win(board, square) }) and any square: Square {
    board.has_stack(:gallery, square) and not judge.forces_win(board, square)
  }
}

// How many of the votes are advice in a ballot that mattered, and are right, or else are wrong.
pub spec fn count_advice(votes: [Vote], review: [Judgment], is_right: Bool) -> Int {
  opaque

  votes.count(vote => vote.is_direct and is_judged_as(vote, review, is_right))
}

spec fn is_judged_as(vote: Vote, review: [Judgment], is_right: Bool) -> Bool {
  review.get(vote.ballot) is some(judgment)
    and offers_both(judgment.ballot.board)
    and judge.forces_win(judgment.ballot.board, vote.square) == is_right
}

pub fn Judgment.new(ballot: Ballot) -> Judgment {
  claim never panics
  claim terminates
  claim result.ballot == ballot

  var right_moves = List<Square>()
  moves = ballot.board.moves(:gallery)
  for at, square in moves {
    invariant every move: Square {
      right_moves.has(move) == (moves[..at].has(move) and judge.forces_win(ballot.board, move))
    }

    if judge.is_right(ballot.board, square) { right_moves.push(square) }
  }

  Judgment { ballot, right_moves }
}

pub fn Judgment.is_right(self, square: Square) -> Bool {
  claim result == judge.forces_win(@ballot.board, square)

  @right_moves.has(square)
}

// Whether the ballot offered both a right move and a wrong one.
pub fn Judgment.mattered(self) -> Bool {
  claim result == offers_both(@ballot.board)

  prove if @right_moves.first() is some(first) { judge.forces_win(@ballot.board, first) }
  not @right_moves.is_empty() and @ballot.board.moves(:gallery).any(square => not @is_right(square))
}

// Whether the vote was right, or none if its ballot didn't matter.
pub fn Vote.verdict(self, review: [Judgment]) -> Bool? {
  require @ballot < review.size
  claim every is_right: Bool { (result == is_right) == is_judged_as(self, review, is_right) }

  judgment = review[@ballot]
  if judgment.mattered() { judgment.is_right(@square) } else { none }
}

fn Judgment.word_for(self, square: Square) -> Str {
  if @is_right(square) { "right" } else { "wrong" }
}

// Sums a race up for one reader, whose votes in it these were.
pub fn summarize(review: [Judgment], votes: [Vote]) -> Text {
  proved require are_within(votes, review.size)
  claim never panics

  mattered = review.count(judgment => judgment.mattered())
  var text =
    "Ballots that mattered: {mattered} of {review.size}. Type review and a number to see one."
  for at, judgment in review {
    if not judgment.mattered() { continue }
    Ballot { board, played } = judgment.ballot
    move = picture.describe_move(board, played)
    text.add("\n  Ballot {at + 1} was {judgment.word_for(played)}: {move}")
  }

  counted = votes.count(vote => vote.verdict(review) is not none)
  right = votes.count(vote => vote.verdict(review) == true)
  if counted > 0 { text.add("\nYour vote was right in {right} of {counted}.") }
  text
}

// Shows a ballot as it stood. `advisers` lists those who voted directly for a move, in order.
pub fn Judgment.show(self, advisers: fn(Square) -> List<Text>) -> Text {
  Ballot { board, played } = @ballot
  var text = picture.draw(board)
  for square in board.moves(:gallery) {
    text.add("\n  {picture.describe_move(board, square)}: {@word_for(square)}")
    names = advisers(square)
    if not names.is_empty() { text.add(" ({names.join(", ")})") }
  }

  "{text}\nThe gallery played {picture.describe_move(board, played)}."
}
