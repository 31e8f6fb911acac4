// What the scenes share. A helper that only one subject needs is at the top of that subject's file.
import server/scenarios { checkpoint, wait, write_bytes }

// Typing and listening

pub fn write(connection: Str, text: Str) -> Text {
  write_bytes(connection, text, 200ms).bytes().utf8_lossy()
}

// Returns what has arrived on the named connection.
pub fn hear(connection: Str) -> Text { write(connection, "") }

// Types a line, and returns all that has arrived since the connection was last read.
pub fn enter(connection: Str, line: Str) -> Text { write(connection, "{line}\n") }

// Types a line, and returns just what arrives after that.
pub fn ask(connection: Str, line: Str) -> Text {
  _ = hear(connection)
  enter(connection, line)
}

// Reads past all that has arrived on these connections.
pub fn catch_up(connections: [Str]) {
  for connection in connections { _ = hear(connection) }
}

pub fn who(asker: Str) -> List<Text> {
  _ = hear(asker)
  enter(asker, "who").lines().map(line => "{line}")
}

// Waits until this much time has passed since the checkpoint.
pub fn wait_until(since: scenarios.Checkpoint, passed: Duration) {
  wait(passed - Duration.from_ms(checkpoint().at - since.at))
}

// Setting a room up

// Most scenes have these people, and ann is their first champion.
pub const four: [Str; 4] = ["ann", "bob", "cy", "di"]

// Connects each person under their own name, and reads past the greetings.
pub fn gather(names: [Str]) {
  for name in names { expect enter(name, name).contains("Welcome, {name}.") }
  catch_up(names)
}

// Ann and the spectators join, she takes the seat, and all is read.
pub fn seat_ann(spectators: [Str] = four[1..]) {
  gather(["ann"])
  gather(spectators)
  expect ask("ann", "play").starts_with("ann takes the champion's seat.")
  catch_up(spectators)
}

// Ann takes the seat and plays 1 to 3, so that the gallery's first ballot is open, and all is read.
pub fn open_ballot(spectators: [Str]) {
  seat_ann(spectators)
  expect enter("ann", "move 1").contains("The ballot is open")
  catch_up(spectators)
}

// Ann moves, and then bob, cy and di vote in that order, for as long as there are votes.
pub fn play_round(move: Int, votes: [Int]) {
  expect enter("ann", "{move}").contains("ann plays {move} to")
  for at, square in votes { _ = enter(four[at + 1], "vote {square}") }
}

// Puts these people in an empty line, in this order.
pub fn line_up(names: [Str]) {
  for at, name in names { expect ask(name, "queue") == place(at + 1) }
}

// Ann plays 1, bob votes 12, ann quits, and all is read.
pub fn abandon_ballot() {
  open_ballot(["bob", "cy"])
  _ = enter("bob", "vote 12")
  expect enter("ann", "quit") == "Good night.\n"
  for name in ["bob", "cy"] {
    expect hear(name).ends_with("ann leaves. The ballot goes on.\n")
  }
}

// Seats ann, and returns just after her time has run out, with all read.
pub fn time_ann_out() {
  seat_ann(["bob", "cy"])
  expect write_bytes("ann", "", 3s).bytes().starts_with("The champion is out of time")
  catch_up(["bob", "cy"])
}

// The gallery starts well, goes wrong in its second ballot, and is lost in its third. Ann's winning
// move, 3, is left to play.
pub fn lose_in_three_ballots() {
  seat_ann()
  play_round(1, [8, 8, 8])
  play_round(5, [9, 11, 11])
  play_round(6, [9, 12, 12])
  expect enter("ann", "7").contains("The gallery's only move is")
  catch_up(four)
}

// Bob and cy are right in a ballot, and di is wrong. Then a new bob comes, on the connection
// "again", ann quits and cy takes the seat.
pub fn change_bob_and_champion() {
  seat_ann()
  play_round(1, [8, 8, 12])
  _ = enter("bob", "quit")
  expect enter("again", "bob").contains("Welcome, bob.")
  _ = enter("ann", "quit")
  expect enter("cy", "play").contains("cy takes the champion's seat.")
}

// What the server says

pub const no_vote = "Your vote: none, and no trust of yours reaches a voter.\n"
pub const free_seat = "The champion's seat is free. Type play to take it.\n"
pub const no_such_square = "! A square is a number from 1 to 12.\n"
pub const barred_opening = "! A race can't open with 5.\n"
pub const use_move = "! You're the champion now. Type move and a square.\n"
pub const row_after_one_ballot = "     C  C  C  C     G     G  G  G  G"

pub fn place(number: Int) -> Text { "You're number {number} in line for the seat.\n" }

pub fn told_to_wait(seconds: Int) -> Text {
  "! You ran out of time, so others have {seconds}s to take the seat first.\n"
}

pub fn heading(mattered: Int, closed: Int) -> Text {
  "Ballots that mattered: {mattered} of {closed}. Type review and a number to see one.\n"
}

// Returns what comes after the lines that end a race.
pub fn summary_in(heard: Str) -> Text {
  (_, after) = heard.cut_text("wins the race!\n{free_seat}")
  after else panic("no race ended in: {heard}")
}

pub const three_ballots = """
  Ballots that mattered: 2 of 3. Type review and a number to see one.
    Ballot 1 was right: 8 to 7
    Ballot 2 was wrong: 11 to 10, making 2
  """

pub const after_one_wrong_ballot: List<Text> = [
  "bob: right 1, wrong 0; advice played 0 of 1, 0 in winning races",
  "ann",
  "cy: right 0, wrong 1; advice played 1 of 1, 1 in winning races",
  "di: right 0, wrong 1; advice played 1 of 1, 1 in winning races",
]
