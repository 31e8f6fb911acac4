// All that the champion may know. Votes and trust are kept out of it, so anything that's shown from
// a Stage alone is safe to show to anyone.
import ./picture
import ./race { Board, Side }

pub data Stage {
  people: Set<Text> = Set(),
  champion: Text? = none,
  board: Board = Board(),
  turn: Side = :champion,
}

pub fn Stage.is_ballot_open(self) -> Bool { @turn is :gallery }

// The board, and what happens next.
pub fn Stage.show(self) -> Text { "{picture.draw(@board)}\n{@prompt()}" }

pub fn Stage.prompt(self) -> Text {
  if @is_ballot_open() {
    return "The ballot is open. Spectators, type vote and a square:{@list_moves()}"
  }

  champion = @champion else return "The champion's seat is free. Type play to take it."
  "It's the champion's turn. {champion}, type move and a square:{@list_moves()}"
}

fn Stage.list_moves(self) -> Text {
  @board.moves(@turn).map(square => "\n  {picture.describe_move(@board, square)}").join("")
}

pub fn Stage.roster(self) -> Text {
  lines =
    @people.keys().sorted().map(name => if @champion == name { "{name} (champion)" } else { name })
  lines.join("\n")
}
