// Puts a ballot into words.
import ./picture
import ./race { Board, Square }
import ./tally { Carriers, Tally }

fn votes(count: Int) -> Text { count.with_noun("vote", "votes") }

// Has a line for each move that has votes, with its advisers and the votes that each brought.
pub fn standings(board: Board, tally: Tally) -> Text {
  claim never panics

  proposed = board.moves(:gallery).filter(square => tally.votes(square) > 0)
  if proposed.is_empty() { return "  Nobody has voted." }
  lines = proposed.sorted_by(square => -tally.votes(square)).map(square => {
    advisers = tally.advisers(square).map(((name, weight)) => "{name} {weight}").join(", ")
    "  {picture.describe_move(board, square)}: {votes(tally.votes(square))} ({advisers})"
  })

  lines.join("\n")
}

// Announces a closed ballot, and whose advice carried the room.
pub fn outcome(board: Board, tally: Tally, played: Square) -> Text {
  claim if tally.carriers(played) is some(carriers) {
    result.ends_with(credit(carriers, tally.casts.size))
  }

  carriers = tally.carriers(played)
    else return "The ballot closes with no votes, so the stack nearest home moves."

  var lines: List<Text> = ["The ballot closes.", standings(board, tally)]
  if board.moves(:gallery)
      .any(other => other != played and tally.votes(other) == tally.votes(played)) {
    lines.push("A tie goes to more direct votes, and then to the stack nearest home.")
  }

  "{lines.join("\n")}\n{credit(carriers, tally.casts.size)}"
}

fn credit(carriers: Carriers, total: Int) -> Text {
  Carriers { names, weight } = carriers
  match names {
    [name] => "{name}'s advice carried the room, with {weight} of {votes(total)}."
    else => "The advice of {names.join(", ")} carried the room, with {votes(weight)} each."
  }
}

// Says where one spectator's vote goes.
pub fn route(tally: Tally, spectator: Str) -> Text {
  cast =
    tally.casts.get(spectator) else return "Your vote: none, and no trust of yours reaches a voter."
  if cast.is_direct() { return "Your vote: {cast.square}." }
  "Your vote: {cast.square}, lent through {cast.chain[1..].join(" > ")}."
}
