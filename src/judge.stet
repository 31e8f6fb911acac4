// Judges a move exactly, by searching the rest of the race.
part search_proof

import ./race { Board, Side, Square }

// Whether the gallery has won, or can win whatever the champion plays, with `side` to move.
spec fn can_gallery_win(board: Board, side: Side) -> Bool {
  decreases distance_left(board)

  proof every_move_makes_progress(board, side)

  if board.winner() is some(winner) { return winner is :gallery }
  match side {
    :gallery => any square: Square {
      board.has_stack(:gallery, square)
        and can_gallery_win(board.after(:gallery, square), :champion)
    }
    :champion => every square: Square {
      not board.has_stack(:champion, square)
        or can_gallery_win(board.after(:champion, square), :gallery)
    }
  }
}

// Whether the gallery has this move, and can force a win with it.
pub spec fn forces_win(board: Board, square: Square) -> Bool {
  opaque

  claim if result { board.has_stack(:gallery, square) }

  board.has_stack(:gallery, square) and can_gallery_win(board.after(:gallery, square), :champion)
}

pub fn is_right(board: Board, square: Square) -> Bool {
  proved require board.has_stack(:gallery, square)
  claim result == forces_win(board, square)

  best_play_winner(board.after(:gallery, square), :champion) is :gallery
}

// A position in the search, with the moves that are still to be tried from it. The next is last.
type Turn { board: Board, side: Side, untried: List<Square> }
  claim every square in @untried { @board.has_stack(@side, square) }

// The largest capture is tried first, and then the stack that's furthest from home. Judging the
// slowest race then takes 270,000 positions, where going from left to right would take 10 million.
fn Turn.new(board: Board, side: Side) -> Turn {
  claim result.board == board and result.side == side and result.untried.size <= 12
  claim every square: Square { result.untried.has(square) == board.has_stack(side, square) }

  var untried = board.moves(side)
  untried.sort_by(
    square => (captured(board, square), if side is :gallery { square } else { -square })
  )
  Turn { board, side, untried }
}

// How many of the other side's counters a move takes.
fn captured(board: Board, square: Square) -> Int {
  if board.at(square) is some(stack)
      and stack.landing(square) is some(target)
      and board.at(target) is some(below)
      and below.owner != stack.owner {
    return below.height
  }

  0
}

// Who wins if neither side makes a mistake. The search is depth first, and keeps its own stack,
// since the room can't be proved never to panic if anything that it calls recurses.
fn best_play_winner(start: Board, first: Side) -> Side {
  claim never panics
  claim terminates
  claim (result is :gallery) == can_gallery_win(start, first)

  if start.winner() is some(winner) { return winner }

  // The leader is who wins the line's last turn, unless one of its untried moves does better.
  var line: List<Turn> = [Turn(start, first)], leader = first.opponent()
  while not line.is_empty() {
    decreases line.sum(turn => work_left(turn))
    invariant (outcome(line, leader) is :gallery) == can_gallery_win(start, first)

    spec answer = outcome(line, leader)
    var turn = line.remove(line.size - 1)
    spec whole = turn
    side = turn.side
    if leader == side { continue }
    square = turn.untried.pop() else continue
    prove has_win(whole) == (has_win(turn) or wins_with(turn.board, side, square))
    board = turn.board.after(side, square)
    proof budget_shrinks(turn.board, side, square)
    line.push(turn)
    prove answer
      == outcome(line, if can_gallery_win(board, side.opponent()) { :gallery } else { :champion })
    if board.winner() is some(winner) {
      leader = winner
    } else {
      next = Turn(board, side.opponent())
      proof new_turn_is_whole(next)
      prove work_left(next) <= 1 + 12 * budget(distance_left(board))
      spec shorter = line
      line.push(next)
      prove line[..line.size - 1] == shorter
      leader = side
    }
  }

  leader
}
