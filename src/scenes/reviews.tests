// A race's summary, and `review`.
import tasks
import server/scenarios { wait }
import ../main { with_server }
import ./helpers {
  after_one_wrong_ballot, ask, catch_up, change_bob_and_champion, enter, four, heading, hear,
  lose_in_three_ballots, play_round, seat_ann, summary_in, three_ballots, who,
}

with scenarios

const no_review = "! There's no race to review yet.\n"
const no_such_ballot = "! That race had no such ballot.\n"

// Di's vote and cy's go to bob, who changes his to a right one and quits once the ballot has
// closed.
fn lend_to_bob() {
  seat_ann()
  _ = enter("di", "trust cy bob")
  _ = enter("cy", "trust di")
  play_round(3, [9])
  _ = enter("bob", "vote 12")
  wait(2s)
  _ = enter("bob", "quit")
  _ = enter("ann", "resign")
}

test "everyone learns where the race was lost, and how their own vote did" {
  with_server(() => {
    lose_in_three_ballots()
    expect summary_in(enter("ann", "3")) == "{three_ballots}\n"
    expect summary_in(hear("bob")) == "{three_ballots}\nYour vote was right in 2 of 2.\n"
    for name in ["cy", "di"] {
      expect summary_in(hear(name)) == "{three_ballots}\nYour vote was right in 1 of 2.\n"
    }
  })
}

test "a race that a ballot wins is summed up with that ballot in it" {
  with_server(() => {
    seat_ann(["bob"])
    for (move, vote) in [(1, 9), (5, 8), (2, 6)] { play_round(move, [vote]) }
    play_round(4, [])
    shared = "{heading(1, 4)}  Ballot 1 was wrong: 9 to 8, making 2\n"
    expect summary_in(enter("bob", "3")) == "{shared}Your vote was right in 0 of 1.\n"
    expect summary_in(hear("ann")) == shared
  })
}

test "a resigned race has a summary, unless none of its ballots closed" {
  with_server(() => {
    seat_ann()
    play_round(1, [8, 12, 12])
    expect summary_in(enter("ann", "resign"))
      == "{heading(1, 1)}  Ballot 1 was wrong: 12 to 10, making 3\n"
    catch_up(four)

    expect summary_in(enter("bob", each("play\nresign", "play\n1\nresign"))) == ""
    for name in ["ann", "cy", "di"] { expect summary_in(hear(name)) == "" }
  })
}

test "a lent vote counts in its lender's summary, even once the adviser has left, but in no record" {
  with_server(flags: ["--ballot-time", "2s"], () => {
    lend_to_bob()
    for name in ["cy", "di"] {
      expect summary_in(hear(name))
        == "{heading(1, 1)}  Ballot 1 was right: 12 to 10, making 3\nYour vote was right in 1 of 1.\n"
    }

    expect who("cy") == ["ann", "cy; trusts di", "di; trusts cy"]
  })
}

test "a ballot that's thrown away by resigning is never judged or counted" {
  with_server(() => {
    seat_ann()
    play_round(1, [8, 8, 8])
    play_round(2, [11])
    expect summary_in(enter("ann", "resign")) == "{heading(1, 1)}  Ballot 1 was right: 8 to 7\n"
    expect summary_in(hear("bob")).ends_with("\nYour vote was right in 1 of 1.\n")
    expect who("bob")[0] == "bob: right 1, wrong 0; advice played 1 of 1, 1 in winning races"
  })
}

test "a summary covers the votes of whoever reads it, and not of whoever had their name" {
  with_server(() => {
    change_bob_and_champion()
    shared = "{heading(1, 1)}  Ballot 1 was right: 8 to 7\n"
    expect summary_in(enter("cy", "resign")) == "{shared}Your vote was right in 1 of 1.\n"
    expect summary_in(hear("di")) == "{shared}Your vote was right in 0 of 1.\n"
    expect summary_in(hear("again")) == shared
  })
}

test "review repeats the reader's summary, and shows any ballot, whether or not it mattered" {
  with_server(() => {
    lose_in_three_ballots()
    _ = enter("ann", "3")
    for name in four[1..] {
      summary = summary_in(hear(name))
      expect enter(name, "review") == summary
    }

    expect enter("ann", "review 2").ends_with("""
      champion 0/6 >

        7 to 6, capturing 1: wrong
        9 to 8: right (bob)
        10 to 9, making 2: right
        11 to 10, making 2: wrong (cy, di)
        12 to 10, making 3: right
      The gallery played 11 to 10, making 2.

      """)
    last = enter("ann", "review 3")
    expect last.count(": wrong") == 3 and not last.contains("right")
    expect last.contains("  12 to 10, making 4: wrong (cy, di)\n")
    expect enter("ann", "review 4") == no_such_ballot
  })
}

test "there's nothing to review until a race with a closed ballot has ended" {
  with_server(() => {
    seat_ann()
    _ = enter("ann", "1\nresign\nplay")
    play_round(1, [8, 12, 12])
    for line in ["review", "review 1", "review 0", "review {"9".repeat(30)}"] {
      expect ask("ann", line) == no_review and ask("bob", line) == no_review
    }
  })
}

test "the champion can review the last race in the same position, and nobody else is told" {
  with_server(() => {
    seat_ann()
    play_round(1, [8, 12, 12])
    _ = enter("ann", "resign")
    summary = summary_in(hear("bob"))
    _ = enter("bob", "play\nresign\nplay\n1")
    _ = enter("cy", "vote 9")
    catch_up(four)

    (board, _) = enter("bob", "look").cut_text("The ballot is open")
    expect enter("bob", "review 1") == board + """
        8 to 7: right (bob)
        9 to 8, making 2: wrong
        10 to 9, making 2: wrong
        11 to 10, making 2: wrong
        12 to 10, making 3: wrong (cy, di)
      The gallery played 12 to 10, making 3.

      """
    expect enter("bob", "review") == summary
    for number in ["0", "2", "-1", "{Int.min_value()}", "9".repeat(30)] {
      expect enter("bob", "review {number}") == no_such_ballot
    }

    for line in ["review x", "review 1 1"] {
      expect enter("bob", line) == "! Type review by itself, or with one ballot's number.\n"
    }

    for name in ["ann", "cy", "di"] { expect hear(name) == "" }
  })
}

test "a review names nobody who only lent a vote, or who has left" {
  with_server(flags: ["--ballot-time", "2s"], () => {
    lend_to_bob()
    expect ask("cy", "review 1").ends_with("""
        8 to 7: right
        9 to 8, making 2: wrong
        10 to 9, making 2: wrong
        11 to 10, making 2: wrong
        12 to 10, making 3: right
      The gallery played 12 to 10, making 3.

      """)
  })
}

test "a ballot that's thrown away by resigning can't be reviewed" {
  with_server(() => {
    seat_ann()
    play_round(1, [8, 8, 8])
    play_round(2, [11])
    _ = enter("ann", "resign")
    expect ask("bob", "review 2") == no_such_ballot
  })
}

test "leaving takes a name out of the review, before the race has ended or after" {
  with_server(() => {
    change_bob_and_champion()
    _ = enter("cy", "resign")
    expect ask("again", "review 1").contains("\n  8 to 7: right (cy)\n")

    _ = enter("cy", "quit")
    _ = enter("impostor", "cy")
    expect ask("impostor", "review 1").contains("\n  8 to 7: right\n")
    expect enter("impostor", "review") == "{heading(1, 1)}  Ballot 1 was right: 8 to 7\n"
  })
}

test "review is a good name, and a newcomer can review a race that they missed" {
  with_server(() => {
    seat_ann()
    play_round(1, [8, 8, 12])
    _ = enter("ann", "resign")
    expect enter("newcomer", "review").contains("Welcome, review.")
    expect enter("newcomer", "REVIEW") == "{heading(1, 1)}  Ballot 1 was right: 8 to 7\n"
  })
}

test "a last vote, a resignation and a review at once judge the ballot wholly or not at all" {
  with_server(() => {
    seat_ann()
    play_round(1, [8, 12])
    lines: [(Str, Str); 3] = [("di", "vote 12"), ("ann", "resign"), ("cy", "review")]
    simulate(only: [], () => {
      replies = tasks.map(lines, ((name, line)) => enter(name, line))
      if hear("bob").contains("The ballot closes.") {
        expect who("bob") == after_one_wrong_ballot
        expect replies[2].count(heading(1, 1)) + replies[2].count(no_review) == 2
      } else {
        expect who("bob") == ["ann", "bob", "cy", "di"]
        expect replies[2].contains(no_review) and ask("bob", "review") == no_review
      }
    })
  })
}
