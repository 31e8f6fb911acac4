// Why the search is right, and why it ends. Nothing here runs in the server.
part of judge

spec fn wins_with(board: Board, side: Side, square: Square) -> Bool {
  board.has_stack(side, square)
    and can_gallery_win(board.after(side, square), side.opponent()) == (side is :gallery)
}

spec fn has_win(turn: Turn) -> Bool {
  opaque

  any square in turn.untried { wins_with(turn.board, turn.side, square) }
}

// Whether trying every move of the turn would settle its position.
spec fn is_whole(turn: Turn) -> Bool {
  has_win(turn) == (can_gallery_win(turn.board, turn.side) == (turn.side is :gallery))
}

proof fn new_turn_is_whole(turn: Turn) {
  require turn.board.winner() is none
  require every square: Square {
    turn.untried.has(square) == turn.board.has_stack(turn.side, square)
  }

  claim is_whole(turn)
}

// Who wins the line's first turn, if the search goes on from here.
spec fn outcome(line: [Turn], leader: Side) -> Side {
  turn = line.last() else return leader
  outcome(line[..line.size - 1], if has_win(turn) { turn.side } else { leader })
}

// How far the stacks are from home, in all. Every move lessens it, so every race ends.
spec fn distance_left(board: Board) -> Int {
  opaque

  claim result >= 0

  distance_up_to(board, 12)
}

spec fn distance_up_to(board: Board, last: Int) -> Int {
  claim result >= 0

  if last < 1 { 0 } else { distance_up_to(board, last - 1) + distance_home(board, last) }
}

spec fn distance_home(board: Board, square: Int) -> Int {
  claim result >= 0

  if not 1 <= square <= 12 { return 0 }
  stack = board.at(square) else return 0
  if stack.owner is :champion { 13 - square } else { square }
}

proof fn move_makes_progress(board: Board, side: Side, square: Square) {
  require board.has_stack(side, square)
  claim distance_left(board.after(side, square)) < distance_left(board)

  spec after = board.after(side, square)
  spec to = board.at(square)?.landing(square) else 0

  two_squares_change(board, after, square, to, 12)
}

proof fn two_squares_change(before: Board, after: Board, from: Int, to: Int, last: Int) {
  require from != to, distance_home(after, from) == 0, last <= 12
  require every other in 1..13 {
    other == from or other == to or distance_home(after, other) == distance_home(before, other)
  }

  claim distance_up_to(after, last) + (if from <= last { distance_home(before, from) } else { 0 })
    <= distance_up_to(before, last) + (if to <= last { distance_home(after, to) } else { 0 })

  if last >= 1 { two_squares_change(before, after, from, to, last - 1) }
}

proof fn every_move_makes_progress(board: Board, side: Side) {
  claim every square: Square {
    if board.has_stack(side, square) {
      distance_left(board.after(side, square)) < distance_left(board)
    }
  } by {
    if board.has_stack(side, square) { move_makes_progress(board, side, square) }
  }
}

// More steps than the search could spend on one move, with this much distance left.
spec fn budget(distance: Int) -> Int {
  claim result >= 1

  if distance <= 0 { 1 } else { 2 + 12 * budget(distance - 1) }
}

spec fn work_left(turn: Turn) -> Int {
  claim result >= 1

  1 + turn.untried.size * budget(distance_left(turn.board))
}

proof fn budget_shrinks(board: Board, side: Side, square: Square) {
  require board.has_stack(side, square)
  claim 2 + 12 * budget(distance_left(board.after(side, square))) <= budget(distance_left(board))

  move_makes_progress(board, side, square)
}
