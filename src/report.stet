// Puts a ballot into words.
import ./picture
import ./race { Board, Square }
import ./tally { Tally }

fn votes(count: Int) -> Text { count.with_noun("vote", "votes") }

// Has a line for each move that has votes, with its advisers and the votes that each brought.
pub fn standings(board: Board, tally: Tally) -> Text {
  proposed = board.moves(:gallery).filter(square => tally.votes(square) > 0)
  if proposed.is_empty() { return "  Nobody has voted." }
  lines = proposed.sorted_by(square => -tally.votes(square)).map(square => {
    advisers = tally.advisers(square).map(((name, weight)) => "{name} {weight}").join(", ")
    "  {picture.describe_move(board, square)}: {votes(tally.votes(square))} ({advisers})"
  })

  lines.join("\n")
}

// Announces a closed ballot, and whose advice carried the room.
pub fn outcome(board: Board, tally: Tally, winner: Square) -> Text {
  (leader, weight) = tally.advisers(winner).first()
    else return "The ballot closes with no votes, so the stack nearest home moves."

  var lines: List<Text> = ["The ballot closes.", standings(board, tally)]
  if board.moves(:gallery)
      .any(other => other != winner and tally.votes(other) == tally.votes(winner)) {
    lines.push("A tie goes to more direct votes, and then to the stack nearest home.")
  }

  leaders = tally.advisers(winner).filter(((_, other)) => other == weight).map(((name, _)) => name)
  lines.push(match leaders.size {
    1 => "{leader}'s advice carried the room, with {weight} of {votes(tally.casts.size)}."
    else => "The advice of {leaders.join(", ")} carried the room, with {votes(weight)} each."
  })

  lines.join("\n")
}

// Says where one spectator's vote goes.
pub fn route(tally: Tally, spectator: Str) -> Text {
  cast =
    tally.casts.get(spectator) else return "Your vote: none, and no trust of yours reaches a voter."
  if cast.is_direct() { return "Your vote: {cast.square}." }
  "Your vote: {cast.square}, lent through {cast.chain[1..].join(" > ")}."
}
