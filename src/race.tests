// Builds a board from heights, which are negative for the gallery.
fn board_of(heights: [Int], champion_home: Int = 0, gallery_home: Int = 0) -> Board {
  var board = Board { squares: [none; track_length], champion_home, gallery_home }
  for at, height in heights {
    if height > 0 { board.squares[at] = Stack { owner: :champion, height } }
    if height < 0 {
      board.squares[at] = Stack { owner: :gallery, height: -height }
    }
  }

  board
}

expect Board() == board_of([2, 1, 1, 1, 1, 0, 0, -1, -1, -1, -1, -2])
expect Board().moves(:gallery) == [8, 9, 10, 11, 12]

test "a stack moves as far as it is tall, and takes in whatever it lands on" {
  var board = Board()
  board.play(:champion, 1)
  board.play(:gallery, 8)
  board.play(:champion, 3)
  expect board == board_of([0, 1, 0, 1, 1, 3, -1, 0, -1, -1, -1, -2])
  board.play(:gallery, 7)
  expect board == board_of([0, 1, 0, 1, 1, -4, 0, 0, -1, -1, -1, -2])
}

test "the last square isn't home, but anything past it is" {
  var board = board_of([0, 0, -2, -4, 0, 0, 0, 0, 0, 2, 4, 0])
  board.play(:champion, 10)
  board.play(:gallery, 3)
  board.play(:champion, 11)
  board.play(:gallery, 4)
  expect board == board_of([-2, 0, 0, 0, 0, 0, 0, 0, 0, 0, 0, 2], 4, 4)
  expect board.winner() is none

  // It wins, though it leaves the gallery with no stack.
  board.play(:gallery, 1)
  expect board.winner() == :gallery
}

test "a side that runs out of stacks short of the goal loses" {
  var board = board_of([0, -7, 0, 0, 0, 0, 0, 0, 0, 5])
  board.play(:champion, 10)
  expect board.winner() == :gallery
}

test "every race is short, and keeps all of its counters" (choices: [u8; 60]) {
  var board = Board(), side = Side.champion
  for choice in choices {
    if board.winner() is not none { break }
    moves = board.moves(side)
    board.play(side, moves[Int(choice) % moves.size])
    side = side.opponent()
    on_track = board.squares.sum(stack => stack?.height else 0)
    expect on_track + board.champion_home + board.gallery_home == counter_count
  }

  expect board.winner() is not none
}
