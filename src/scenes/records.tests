// The advisers' records that `who` shows.
import server/scenarios { close, wait }
import ../main { with_server }
import ./helpers {
  after_one_wrong_ballot, change_bob_and_champion, enter, four, gather, heading, hear, line_up,
  lose_in_three_ballots, open_ballot, play_round, seat_ann, summary_in, use_move, who,
}

with scenarios

test "the gallery wins a race, and its best adviser tops the list" {
  with_server(() => {
    seat_ann(["bob"])
    for (move, vote) in [(1, 8), (2, 10), (3, 9)] { play_round(move, [vote]) }
    play_round(4, [])
    gather(["abe", "cy"])
    _ = enter("abe", "vote 12")
    _ = enter("bob", "vote 7")
    wait(30s)
    expect hear("ann")
      .contains("< gallery 7/6         champion 0/6 >\n\nThe gallery wins the race!")
    expect enter("ann", "who").lines() == [
      "bob: right 4, wrong 0; advice played 4 of 4, 4 in winning races",
      "ann",
      "cy",
      "abe: right 0, wrong 1; advice played 0 of 1, 0 in winning races",
    ]
  })
}

test "the adviser who was right tops the list, though the crowd went the other way" {
  with_server(() => {
    lose_in_three_ballots()
    expect enter("ann", "3").contains("The champion wins the race!")
    expect who("ann") == [
      "bob: right 2, wrong 0; advice played 1 of 3, 0 in winning races",
      "cy: right 1, wrong 1; advice played 3 of 3, 0 in winning races",
      "di: right 1, wrong 1; advice played 3 of 3, 0 in winning races",
      "ann",
    ]
  })
}

test "lending a vote isn't advice, even if its move is played" {
  with_server(() => {
    open_ballot(["bob", "cy"])
    _ = enter("cy", "trust bob")
    _ = enter("bob", "vote 12")
    wait(30s)
    expect hear("ann").contains("with 2 of 2 votes.")
    expect enter("ann", "who")
      == "bob: advice played 1 of 1, 0 in winning races\nann (champion)\ncy\n"
  })
}

test "advice isn't judged until its race ends, and then only once" {
  with_server(() => {
    seat_ann()
    play_round(1, [8, 12, 12])
    expect who("bob") == [
      "cy: advice played 1 of 1, 0 in winning races",
      "di: advice played 1 of 1, 0 in winning races",
      "ann (champion)",
      "bob: advice played 0 of 1, 0 in winning races",
    ]

    _ = enter("ann", "resign")
    expect who("bob") == after_one_wrong_ballot
    _ = enter("bob", "play\nresign")
    expect who("bob") == after_one_wrong_ballot
    _ = enter("bob", "play\n1")
    wait(30s)
    expect enter("bob", "resign").contains("The gallery plays 8 to 7.")
    expect who("bob") == after_one_wrong_ballot
  })
}

test "a ballot in which every move loses doesn't count for or against anyone" {
  with_server(() => {
    seat_ann()
    play_round(1, [9, 9, 9])
    play_round(5, [8, 12, 12])  // The first ballot has already lost the race.
    shared = "{heading(1, 2)}  Ballot 1 was wrong: 9 to 8, making 2\n"
    expect summary_in(enter("ann", "resign")) == shared
    for name in four[1..] {
      expect summary_in(hear(name)) == "{shared}Your vote was right in 0 of 1.\n"
    }

    expect who("ann").count(line => line.contains(": right 0, wrong 1;")) == 3
  })
}

test "a ballot with no votes is judged, and adds to nobody's record" {
  with_server(flags: ["--ballot-time", "1s"], () => {
    seat_ann()
    play_round(2, [])
    wait(1s)
    expected = "{heading(1, 1)}  Ballot 1 was right: 8 to 7\n"
    expect summary_in(enter("ann", "resign")) == expected
    for name in four[1..] { expect summary_in(hear(name)) == expected }
    expect who("ann") == ["ann", "bob", "cy", "di"]
  })
}

test "taking the seat clears a person's trust but not their record, and leaving clears both" {
  with_server(() => {
    open_ballot(["bob"])
    _ = enter("bob", "trust ann\nvote 8")
    _ = enter("ann", "resign")
    expect enter("bob", "play\nresign\nwho")
      .ends_with("\nbob: right 1, wrong 0; advice played 1 of 1, 1 in winning races\nann\n")

    _ = enter("bob", "trust ann")
    close("bob")
    expect enter("impostor", "bob\nwho").ends_with("\nann\nbob\n")
  })
}

test "advice follows its giver into the seat, and doesn't pass to whoever takes their name" {
  with_server(() => {
    change_bob_and_champion()
    _ = enter("cy", "resign")
    expect who("cy") == [
      "cy: right 1, wrong 0; advice played 1 of 1, 0 in winning races",
      "bob",
      "di: right 0, wrong 1; advice played 0 of 1, 0 in winning races",
    ]
  })
}

test "a resignation is a win for the advice that was played, but not for the open ballot's" {
  with_server(() => {
    seat_ann(["bob"])
    play_round(1, [8])
    play_round(5, [])
    gather(["cy"])
    _ = enter("cy", "vote 9")
    expect enter("ann", "resign\nwho")
      .ends_with("\nbob: right 1, wrong 0; advice played 1 of 1, 1 in winning races\nann\ncy\n")
  })
}

test "an adviser who takes the seat and resigns doesn't award themselves a win, then or later" {
  with_server(() => {
    seat_ann()
    play_round(1, [9, 9, 9])
    _ = enter("ann", "quit")
    for name in ["bob", "cy"] {
      expect enter(name, "play\nresign").contains("{name} resigns.")
      expect who("cy") == [
        "cy: right 0, wrong 1; advice played 1 of 1, 1 in winning races",
        "di: right 0, wrong 1; advice played 1 of 1, 1 in winning races",
        "bob: right 0, wrong 1; advice played 1 of 1, 0 in winning races",
      ]
    }
  })
}

test "an adviser who takes the seat and loses on the board keeps the win for their advice" {
  with_server(() => {
    seat_ann()
    play_round(1, [8, 8, 8])
    _ = enter("ann", "quit")
    _ = enter("bob", "play")
    for (move, vote) in [(2, 10), (3, 9), (4, 7)] {
      _ = enter("bob", "{move}")
      for name in ["cy", "di"] { _ = enter(name, "{vote}") }
    }

    expect hear("bob").contains("The gallery wins the race!")
    expect who("cy") == [
      "cy: right 4, wrong 0; advice played 4 of 4, 4 in winning races",
      "di: right 4, wrong 0; advice played 4 of 4, 4 in winning races",
      "bob: right 1, wrong 0; advice played 1 of 1, 1 in winning races",
    ]
  })
}

test "an adviser who has had the seat keeps the win for their advice if a later champion resigns" {
  with_server(flags: ["--move-time", "2s"], () => {
    seat_ann()
    line_up(["bob", "cy"])
    play_round(1, [8, 8, 8])
    _ = enter("ann", "quit")
    wait(2s)
    expect hear("cy").contains("and joins the gallery.\ncy takes the champion's seat.\n")
    expect enter("cy", "3") == use_move
    _ = enter("cy", "resign")
    expect who("cy") == [
      "bob: right 1, wrong 0; advice played 1 of 1, 1 in winning races",
      "di: right 1, wrong 0; advice played 1 of 1, 1 in winning races",
      "cy: right 1, wrong 0; advice played 1 of 1, 0 in winning races",
    ]
  })
}
