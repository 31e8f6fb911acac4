// The race itself: two sides run at each other along one track, and a stack moves as many squares
// as it is tall. A stack that's landed on goes under the mover, and belongs to the mover from then
// on.

pub const track_length = 12
pub const counter_count = 12
pub const goal = 6            // The first side to carry this many counters off the far end wins.
pub const barred_opening = 5  // After this first move, the champion could force a win.

pub type Side = champion | gallery

// A move is named by the square that its stack starts from.
pub type Square = Int where 1 <= it <= track_length

pub data Stack { owner: Side, height: Int } where height >= 1

pub type Board { squares: [Stack?; track_length], champion_home: Int = 0, gallery_home: Int = 0 }
  // No counter is ever made or lost.
  claim @champion_home >= 0 and @gallery_home >= 0
  claim @squares.sum(stack => stack?.height else 0) + @champion_home + @gallery_home
    == counter_count

pub fn Side.opponent(self) -> Side {
  if self is :champion { :gallery } else { :champion }
}

pub fn Board.new() -> Board {
  var squares: [Stack?; track_length] = [none; track_length]
  for at, height in [2, 1, 1, 1, 1] {
    squares[at] = Stack { owner: :champion, height }
    squares[track_length - 1 - at] = Stack { owner: :gallery, height }
  }

  Board { squares }
}

pub fn Board.at(self, square: Square) -> Stack? { @squares[square - 1] }

// How many counters the side has carried off the far end.
pub fn Board.home(self, side: Side) -> Int {
  if side is :champion { @champion_home } else { @gallery_home }
}

// A side can move any stack of its own, apart from the barred opening. That's never the gallery's,
// so for the gallery this says whether a move is legal.
pub fn Board.has_stack(self, side: Side, square: Square) -> Bool {
  claim result == (@squares[square - 1]?.owner == side)

  @at(square) is some(stack) and stack.owner == side
}

// Lists a move for each of the side's stacks, even a barred one, from the lowest square up.
pub fn Board.moves(self, side: Side) -> List<Square> {
  claim every square: Square { result.has(square) == (@at(square)?.owner == side) }

  var moves = List<Square>()
  for square in 1..=track_length {
    if @has_stack(side, square) { moves.push(square) }
  }

  moves
}

// Whether the move is one that a race can't open with.
pub fn Board.is_barred(self, square: Square) -> Bool {
  square == barred_opening and self == Board()
}

// Lists the moves that a player may choose from.
pub fn Board.unbarred_moves(self, side: Side) -> List<Square> {
  claim if @winner() is none { not result.is_empty() }

  @moves(side).filter(square => not @is_barred(square))
}

// Where a stack that starts from `square` comes down, or none if it runs off the end, and is home.
pub fn Stack.landing(self, square: Square) -> Square? {
  Square.of(if @owner is :champion { square + @height } else { square - @height })
}

// Whether `after` is what comes of moving the side's stack from `from`, by README.md's rules.
spec fn is_move(before: Board, side: Side, from: Square, after: Board) -> Bool {
  stack = before.squares[from - 1] else return false
  to = match side {
    :champion => from + stack.height
    :gallery => from - stack.height
  }

  stack.owner == side
    and after.champion_home == before.champion_home + (if to > 12 { stack.height } else { 0 })
    and after.gallery_home == before.gallery_home + (if to < 1 { stack.height } else { 0 })
    and every at, now in after.squares {
      was = before.squares[at]
      if at + 1 == to {
        now is some(landed)
          and landed.owner == side
          and landed.height == stack.height + (was?.height else 0)
      } else {
        now == if at + 1 == from { none } else { was }
      }
    }
}

pub fn Board.play(edit self, side: Side, square: Square) {
  proved require @has_stack(side, square)
  claim is_move(old self, side, square, self)

  stack = @squares[square - 1].take() else panic("a legal move has a stack")
  if stack.landing(square) is some(target) {
    below = @squares[target - 1]?.height else 0
    @squares[target - 1] = Stack { owner: side, height: below + stack.height }
  } else if side is :champion {
    @champion_home += stack.height
  } else {
    @gallery_home += stack.height
  }
}

// The board that a move leads to.
pub fn Board.after(self, side: Side, square: Square) -> Board {
  proved require @has_stack(side, square)
  claim is_move(self, side, square, result)

  var board = copy self
  board.play(side, square)
  board
}

spec fn has_six_home(board: Board, side: Side) -> Bool {
  match side {
    :champion => board.champion_home >= 6
    :gallery => board.gallery_home >= 6
  }
}

// A side with no stack left has lost, since the other would carry all of the rest home.
pub fn Board.winner(self) -> Side? {
  // A side wins by carrying six counters home, or else by being the only one with a stack.
  claim every side: Side {
    if result == side {
      has_six_home(self, side) or every stack in @squares { stack is none or stack?.owner == side }
    }
  }

  claim every side: Side {
    if has_six_home(self, side) { result is some(winner) and has_six_home(self, winner) }
  }

  // While the race goes on, neither side is without a move.
  claim if result is none {
    every side: Side { not @moves(side).is_empty() }
  }

  if @champion_home >= goal { return :champion }
  if @gallery_home >= goal { return :gallery }
  if @moves(:champion).is_empty() { return :gallery }
  if @moves(:gallery).is_empty() { return :champion }
  none
}
