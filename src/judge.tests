// The plain model, in README.md's words: a move is right if, after it, the gallery has won or can
// win whatever the champion plays.
fn is_plainly_right(before: Board, square: Square) -> Bool {
  board = before.after(:gallery, square)
  if board.winner() is some(winner) { return winner is :gallery }
  board.moves(:champion).all(reply => {
    next = board.after(:champion, reply)
    if next.winner() is some(winner) { return winner is :gallery }
    next.moves(:gallery).any(answer => is_plainly_right(next, answer))
  })
}

fn right_moves(board: Board) -> List<Square> {
  board.moves(:gallery).filter(square => is_right(board, square))
}

expect right_moves(Board().after(:champion, 1)) == [8]
expect right_moves(Board().after(:champion, 2)) == [8]
expect right_moves(Board().after(:champion, 3)) == [8, 12]
expect right_moves(Board().after(:champion, 4)) == [8, 10, 12]
expect right_moves(Board().after(:champion, 5)) == []  // This is why a race can't open with 5.

// The model is too slow for a race's first moves, which have the cases above.
test "every move of a random race is judged as the plain model judges it" (choices: [u8; 60]) {
  var board = Board(), side = Side.champion
  for played, choice in choices {
    if board.winner() is not none { break }
    moves = board.moves(side)
    if side is :gallery and played >= 7 {
      expect right_moves(board) == moves.filter(square => is_plainly_right(board, square))
    }

    board.play(side, moves[Int(choice) % moves.size])
    side = side.opponent()
  }
}
