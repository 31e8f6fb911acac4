// Draws the board, and puts moves into words.
import ./race { Board, Side, Square, goal, track_length }

const square_width = 3  // This fits a number of two digits, and a space before it.

table letter(side: Side) -> Str {
  :champion => "C"
  :gallery  => "G"
}

// Each stack is a column of its owner's letter, above its square's number.
pub fn draw(board: Board) -> Text {
  var tallest = 0, numbers = ""
  for square in 1..=track_length {
    tallest = max(tallest, board.at(square)?.height else 0)
    numbers.add("{square}".pad_start(square_width))
  }

  var lines: List<Text> = [""]
  for level in reverse 0..tallest { lines.push(draw_level(board, level)) }
  track = " {"-".repeat(square_width * track_length)}"
  lines.push(track)
  lines.push(numbers)

  // Each side's score lines up with the end of the track that it runs toward.
  gallery_score = " < gallery {board.home(:gallery)}/{goal}"
  champion_score = "champion {board.home(:champion)}/{goal} >"
  lines.push(gallery_score.pad_end(track.size - champion_score.size) + champion_score)
  lines.push("")
  lines.join("\n")
}

fn draw_level(board: Board, level: Int) -> Text {
  var line = ""
  for square in 1..=track_length {
    match board.at(square) {
      some(stack) if stack.height > level => line.add("  {letter(stack.owner)}")
      else => line.add("   ")
    }
  }

  line.trim_end()
}

// Says what a legal move does, as in "7 to 6, capturing 3".
pub fn describe_move(board: Board, square: Square) -> Text {
  stack = board.at(square) else panic("a legal move has a stack")
  target = stack.landing(square) else return "{square} to home, scoring {stack.height}"
  below = board.at(target) else return "{square} to {target}"
  if below.owner == stack.owner {
    return "{square} to {target}, making {below.height + stack.height}"
  }

  "{square} to {target}, capturing {below.height}"
}

test "a board is drawn with its stacks standing up" {
  var board = Board()
  board.play(:champion, 1)
  expect draw(board).split('\n').list() == [
    "",
    "        C",
    "        C                          G",
    "     C  C  C  C        G  G  G  G  G",
    " ------------------------------------",
    "  1  2  3  4  5  6  7  8  9 10 11 12",
    " < gallery 0/6         champion 0/6 >",
    "",
  ]
}

test "a move is described by what it does" {
  var board = Board()
  expect describe_move(board, 1) == "1 to 3, making 3"
  expect describe_move(board, 8) == "8 to 7"

  board.play(:champion, 1)
  board.play(:gallery, 8)
  board.play(:champion, 3)
  expect describe_move(board, 7) == "7 to 6, capturing 3"

  board.play(:champion, 6)
  expect describe_move(board, 9) == "9 to home, scoring 4"
}
