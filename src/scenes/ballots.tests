// Voting, the ballot's close, and the pause after one runs out of time.
import server/scenarios { checkpoint, close, wait }
import ../main { with_server }
import ./helpers {
  ask, enter, hear, no_such_square, no_vote, open_ballot, play_round, seat_ann, wait_until,
}

with scenarios

const just_closed = "! The last ballot has just closed. Check the board, and vote again.\n"

test "the gallery sees a vote taken back, and sees no count between ballots" {
  with_server(() => {
    open_ballot(["bob", "cy"])
    _ = enter("bob", "vote 8\nunvote")
    expect hear("cy") == "bob proposes 8 to 7.\nbob takes their vote back.\n"
    wait(30s)
    expect enter("cy", "look").ends_with("  5 to 6\n")
  })
}

test "a vote leaves with its owner, and the ballot doesn't wait for someone who has gone" {
  with_server(() => {
    open_ballot(["bob", "cy", "di"])
    _ = enter("bob", "vote 8")
    close("bob")
    _ = enter("cy", "vote 9")
    close("di")
    expect hear("ann").contains("closes.\n  9 to 8, making 2: 1 vote (cy 1)\ncy's advice carried")
  })
}

test "a ballot closes on time, after one warning, whoever hasn't voted" {
  with_server(() => {
    open_ballot(["bob", "cy"])
    _ = enter("bob", "vote 9")
    wait(27s)
    expect hear("ann") == "10s left.\n"
    wait(3s)
    expect hear("ann").contains("The gallery plays 9 to 8")
  })
}

test "an empty gallery still moves" {
  with_server(() => {
    open_ballot([])
    wait(31s)
    expect hear("ann").contains("the stack nearest home moves.\nThe gallery plays 8 to 7.")
  })
}

test "the room is told of a tie, and of how it's broken" {
  with_server(() => {
    open_ballot(["bob", "cy", "di", "ed"])
    _ = enter("ed", "trust bob")
    for (name, square) in [("bob", 8), ("cy", 9), ("di", 9)] { _ = enter(name, "{square}") }
    wait(30s)
    expect hear("ann").contains("""
      The ballot closes.
        8 to 7: 2 votes (bob 2)
        9 to 8, making 2: 2 votes (cy 1, di 1)
      A tie goes to more direct votes, and then to the stack nearest home.
      The advice of cy, di carried the room, with 1 vote each.
      The gallery plays 9 to 8, making 2.
      """)
  })
}

test "a vote that comes just after a ballot has run out of time isn't counted in the next" {
  with_server(flags: ["--ballot-time", "4s"], () => {
    seat_ann()
    since = checkpoint()
    play_round(1, [])
    wait_until(since, 4s)
    expect ask("bob", "9") == "! No ballot is open.\n"
    reopened = checkpoint()
    expect enter("ann", "3").contains("The gallery plays 8 to 7.")
    expect ask("bob", "9") == just_closed and enter("bob", "vote 1") == just_closed
    expect enter("bob", "look").ends_with("Nobody has voted.\n{no_vote}")
    expect enter("cy", "trust bob").ends_with("making 3\nWhen you don't vote, you follow bob.\n")

    wait_until(since, 6500ms)
    expect enter("bob", "9") == "bob proposes 9 to 8.\n"
    wait_until(reopened, 3700ms)
    expect hear("ann") == ""
    wait_until(reopened, 4s)
    expect hear("ann").starts_with("The ballot closes.\n  9 to 8: 2 votes (bob 2)\n")
  })
}

test "a vote that comes just after a ballot has run out of time isn't counted in a new race" {
  with_server(() => {
    seat_ann()
    since = checkpoint()
    play_round(1, [])
    wait_until(since, 30s)
    expect enter("ann", "3\nresign\nplay\n2").count("The ballot is open") == 2
    wait_until(since, 31700ms)
    expect enter("bob", "9").ends_with(just_closed)
    wait_until(since, 32100ms)
    expect enter("bob", "9") == "bob proposes 9 to 8, making 2.\n"
  })
}

test "the pause in voting holds for a newcomer, and other mistakes get their own answers in it" {
  with_server(flags: ["--ballot-time", "4s"], () => {
    seat_ann()
    since = checkpoint()
    play_round(1, [])
    wait_until(since, 4100ms)
    expect enter("ann", "3").contains("ann plays 3 to 6.")
    expect enter("ed", "ed").contains("Welcome, ed.")

    expect enter("ed", "9") == just_closed
    expect ask("bob", "vote 13") == no_such_square
    expect enter("bob", "unvote") == "! You have no vote to take back.\n"
    expect ask("ann", "vote 9") == "! Only a spectator can do that.\n"
    expect checkpoint().at - since.at < 6000

    wait_until(since, 6100ms)
    expect enter("ed", "9") == "ed proposes 9 to 8.\n"
  })
}
