// Opening a race, moving in it, and ending it.
import server/scenarios
import ../main { with_server }
import ./helpers {
  ask, barred_opening, enter, four, free_seat, heading, hear, no_vote, open_ballot, play_round,
  seat_ann, summary_in,
}

with scenarios

// Returns the moves that the champion is offered.
fn listed_moves(champion: Str) -> List<Text> {
  (_, listed) = ask(champion, "look").cut_text("Champion, type move and a square:\n")
  (listed else panic("it isn't the champion's turn")).lines().map(line => "{line.trim()}")
}

test "a race can't open with 5, whoever is champion, but 5 can be played later" {
  with_server(() => {
    seat_ann()
    for line in ["5", "move 5"] { expect enter("ann", line) == barred_opening }
    for name in four { expect hear(name) == "" }
    expect listed_moves("ann")
      == ["1 to 3, making 3", "2 to 3, making 2", "3 to 4, making 2", "4 to 5, making 2"]

    _ = enter("ann", "quit")
    _ = enter("bob", "play")
    expect enter("bob", "5") == barred_opening
    _ = enter("bob", "1")
    for name in ["cy", "di"] { _ = enter(name, "vote 8") }
    expect listed_moves("bob").has("5 to 6")
    expect enter("bob", "5").starts_with("bob plays 5 to 6.\n")
  })
}

test "after each of the other openings, the first ballot matters" {
  with_server(() => {
    seat_ann()
    for opening in 1..=4 {
      play_round(opening, [8, 8, 8])
      expect summary_in(enter("ann", "resign")) == "{heading(1, 1)}  Ballot 1 was right: 8 to 7\n"
      _ = enter("ann", "play")
    }
  })
}

test "nobody acts for the other side, out of turn or on the other side's stacks" {
  with_server(() => {
    open_ballot(["bob"])
    expect enter("bob", "vote 5") == "! Your side has no stack on that square.\n"
    expect enter("bob", "move 5") == "! Only the champion can do that.\n"
    expect enter("bob", "play") == "! The champion's seat is taken.\n"
    expect enter("ann", "vote 8") == "! Only a spectator can do that.\n"
    expect enter("ann", "5") == "! Wait until the ballot closes.\n"
    expect enter("bob", "vote 8\nvote 7").ends_with("! No ballot is open.\n")
    expect enter("ann", "move 7").ends_with("! Your side has no stack on that square.\n")
  })
}

test "the gallery's only move is played without a ballot" {
  with_server(() => {
    seat_ann(["bob"])
    for (move, vote) in [(1, 8), (5, 11), (6, 12)] { play_round(move, [vote]) }
    heard = enter("ann", "7")
    expect heard.contains("The gallery's only move is 10 to 6.\n")
    expect heard.ends_with("  9 to 12\n")
  })
}

test "the champion wins a race, and the seat is free for the next" {
  with_server(() => {
    seat_ann(["bob"])
    for (move, vote) in [(1, 8), (5, 7), (3, 9), (6, 8)] { play_round(move, [vote]) }
    verdicts = "  Ballot 1 was right: 8 to 7\n  Ballot 2 was wrong: 7 to 6, capturing 1\n"
    expect enter("ann", "11")
      .ends_with("The champion wins the race!\n{free_seat}{heading(2, 4)}{verdicts}")
    expect enter("ann", "who")
      == "bob: right 1, wrong 1; advice played 4 of 4, 0 in winning races\nann\n"
    expect enter("bob", "play").contains("  C  C  C  C  C        G  G  G  G  G\n")
  })
}

test "resigning throws the open ballot away, and sets up a new race" {
  with_server(() => {
    open_ballot(["bob", "cy"])
    expect enter("bob", "vote 8\nresign").ends_with("! Only the champion can do that.\n")
    expect enter("ann", "resign").lines() == [
      "ann resigns.",
      "The gallery wins the race!",
      "The champion's seat is free. Type play to take it.",
    ]
    expect enter("ann", "play\nmove 1").contains("ann plays 1 to 3, making 3.")
    expect enter("cy", "look").ends_with("Nobody has voted.\n{no_vote}")
  })
}
