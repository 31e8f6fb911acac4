// Waiting in line for the seat, being seated from it, and the first move after that.
import tasks
import server/scenarios { checkpoint, close, wait }
import ../main { with_server }
import ./helpers {
  ask, barred_opening, catch_up, enter, four, free_seat, gather, hear, line_up,
  lose_in_three_ballots, no_such_square, no_vote, place, play_round, row_after_one_ballot, seat_ann,
  three_ballots, time_ann_out, told_to_wait, use_move, wait_until, who,
}

with scenarios

const ann_resigns = "ann resigns.\nThe gallery wins the race!\n"
const opening_row = "  C  C  C  C  C        G  G  G  G  G"

// Checks that what was heard ends with the lines that `play` gives, on a board with this bottom
// row, and returns what came before them.
fn before_seating(heard: Str, name: Str, row: Str, seconds: Int = 120) -> Text {
  (before, after) = heard.cut_text("{name} takes the champion's seat.\n")
  seating = after else panic("{name} wasn't seated in: {heard}")
  expect seating.contains("\n{row}\n")
  expect seating.contains("\nIt's {name}'s turn, with {seconds}s left.")
  expect heard.count("seat") == 1
  before
}

type Ending = last_vote | departure | deadline

test "spectators get places in the order they ask, and only spectators see the line" {
  with_server(() => {
    seat_ann()
    line_up(["cy", "bob"])
    expect enter("cy", "queue") == place(1)
    for name in four { expect hear(name) == "" }

    expect enter("di", "play") == "! The champion's seat is taken.\n"
    expect who("di") == ["ann (champion)", "bob", "cy", "di", "In line for the seat: cy, bob"]
    expect who("ann") == ["ann (champion)", "bob", "cy", "di"]
    for line in ["queue", "unqueue"] {
      expect enter("ann", line) == "! Only a spectator can do that.\n"
    }
  })
}

test "a place ends with unqueue or by leaving, and doesn't pass to whoever takes the name" {
  with_server(() => {
    seat_ann()
    line_up(["bob", "cy", "di"])
    expect enter("bob", "unqueue") == "You're out of the line.\n"
    expect enter("bob", "unqueue") == "! You aren't in line.\n"
    for name in four { expect hear(name) == "" }

    _ = enter("cy", "quit")
    expect enter("again", "cy").contains("Welcome, cy.")
    expect ask("bob", "queue") == place(2)
    expect who("again").last() == "In line for the seat: di, bob"
  })
}

test "people in line vote and lend their votes, and keep their places from ballot to ballot" {
  with_server(() => {
    seat_ann()
    _ = enter("cy", "trust bob")
    play_round(1, [8])
    line_up(["cy", "bob"])
    wait(30s)
    expect hear("ann").contains("  8 to 7: 2 votes (bob 2)\n")
    expect who("di").last() == "In line for the seat: cy, bob"
  })
}

test "while the seat is free, queue does just what play does" {
  var heard = List<Text>()
  for line in ["queue", "play"] {
    with_server(() => {
      seat_ann()
      _ = enter("ann", "resign")
      for name in four {
        expect name == "ann" or hear(name) == "{ann_resigns}{free_seat}"
      }

      heard.push(enter("bob", line) + hear("cy"))
      expect ask("ann", "queue") == place(1)
    })
  }

  expect heard[0] == heard[1] and heard[0].starts_with("bob takes the champion's seat.\n")
}

test "queue is no way round the wait after running out of time" {
  with_server(flags: ["--move-time", "2s"], () => {
    time_ann_out()
    expect enter("ann", "queue") == told_to_wait(10)
    expect who("bob") == ["ann", "bob", "cy"]
  })
}

test "of those who queue at once, one takes the free seat and the rest get it in their order" {
  with_server(() => {
    names: [Str; 3] = ["ann", "bob", "cy"]
    gather(names)
    simulate(only: [], () => {
      replies = tasks.map(names, name => enter(name, "queue"))
      seated = replies.find_where(reply => not reply.contains("in line")) else panic("none sat")
      var champion = names[seated]
      for number in 1..=2 {
        next = replies.find_where(reply => reply.contains(place(number))) else panic("no {number}")
        _ = before_seating(ask(champion, "resign"), names[next], opening_row)
        champion = names[next]
      }

      expect ask(champion, "resign").ends_with(free_seat)
    })
  })
}

test "a quick play doesn't get ahead of the line, whoever resigns or leaves at the same time" {
  with_server(() => {
    seat_ann()
    line_up(["bob", "cy"])
    lines: [(Str, Str); 3] = [("ann", "resign\nplay"), ("bob", "quit"), ("di", "play")]
    simulate(only: [], () => {
      replies = tasks.map(lines, ((name, line)) => enter(name, line))
      for at in [0, 2] {
        expect replies[at].contains("! The champion's seat is taken.\n")
      }

      expect who("di") == ["ann", "cy (champion)", "di"]
    })
  })
}

test "after a resignation and its summary, the first in line takes the seat" {
  with_server(() => {
    seat_ann()
    line_up(["cy", "bob"])
    play_round(1, [8, 8, 8])
    _ = hear("cy")
    _ = enter("ann", "resign")
    heard = hear("cy")
    expect heard == """
      ann resigns.
      The gallery wins the race!
      Ballots that mattered: 1 of 1. Type review and a number to see one.
        Ballot 1 was right: 8 to 7
      Your vote was right in 1 of 1.
      cy takes the champion's seat.
      {enter("cy", "look")}
      """
    _ = before_seating(heard, "cy", opening_row)
    expect enter("ann", "queue") == place(2)
  })
}

test "resigning during a ballot seats the first in line at once, with the ballot thrown away" {
  with_server(() => {
    seat_ann()
    line_up(["bob"])
    play_round(1, [12, 12])
    expect before_seating(enter("ann", "resign"), "bob", opening_row) == ann_resigns
    _ = enter("bob", "move 1")
    expect ask("di", "look").ends_with("Nobody has voted.\n{no_vote}")
  })
}

test "when the champion quits, the first in line takes the race over, and loses their trust list" {
  with_server(() => {
    seat_ann()
    _ = enter("bob", "trust cy")
    line_up(["bob"])
    play_round(1, [8, 8, 8])
    wait(1m)
    catch_up(four)
    _ = enter("ann", "quit")
    for name in four[1..] {
      expect before_seating(hear(name), "bob", row_after_one_ballot) == "ann leaves.\n"
    }

    expect enter("bob", "resign").contains(free_seat)
    expect who("cy").all(line => not line.contains("trusts") and not line.contains("In line"))
  })
}

test "champions who run out of time hand the seat down the line, until it's free" {
  with_server(flags: ["--move-time", "2s"], () => {
    gather(four)
    since = checkpoint()
    _ = enter("ann", "play")
    for at, name in ["bob", "cy"] { expect enter(name, "queue").ends_with(place(at + 1)) }
    catch_up(four)

    out_of_time = "The champion is out of time, and joins the gallery.\n"
    for turn, next in ["bob", "cy", "nobody"] {
      wait_until(since, 2s * turn + 1700ms)
      expect hear("di") == ""
      wait(200ms)
      for name in four {
        if next == "nobody" {
          expect hear(name) == "{out_of_time}{free_seat}"
        } else {
          expect before_seating(hear(name), next, opening_row, 2) == out_of_time
        }
      }
    }

    expect enter("cy", "play").starts_with("! You ran out of time")
    expect enter("bob", "play").starts_with("bob takes the champion's seat.")
  })
}

test "when a ballot wins the race, the first in line takes the seat after the summaries" {
  with_server(() => {
    seat_ann()
    play_round(1, [])
    line_up(["di"])
    for name in four[1..] { _ = enter(name, "vote 8") }
    play_round(2, [10, 10, 10])
    play_round(3, [9, 9, 9])
    play_round(4, [7, 7])
    last = enter("di", "vote 7")
    for name in four {
      heard = if name == "di" { last } else { hear(name) }
      expect before_seating(heard, "di", opening_row)
        .ends_with("\n\nThe gallery wins the race!\n{enter(name, "review")}")
    }
  })
}

test "when the champion wins the race, the first in line takes the seat, and the next moves up" {
  with_server(() => {
    lose_in_three_ballots()
    line_up(["di", "bob"])
    expect before_seating(enter("ann", "3"), "di", opening_row)
      .ends_with("The champion wins the race!\n{three_ballots}\n")
    expect ask("bob", "queue") == place(1)
    expect before_seating(ask("di", "resign"), "bob", opening_row)
      == "di resigns.\nThe gallery wins the race!\n"
  })
}

test "if the champion quits during a ballot, the first in line is only seated once it closes" {
  with_server(() => {
    seat_ann()
    line_up(["bob", "cy"])
    play_round(1, [8])
    _ = enter("ann", "quit")
    expect hear("di").ends_with("bob proposes 8 to 7.\nann leaves. The ballot goes on.\n")
    for name in ["bob", "di"] {
      expect ask(name, "play") == "! Wait until the ballot closes.\n"
    }

    expect ask("bob", "queue") == place(1)
    expect ask("di", "queue\nunqueue") == "{place(3)}You're out of the line.\n"
    expect who("bob") == ["bob", "cy", "di", "In line for the seat: bob, cy"]
    _ = enter("cy", "vote 8")
    _ = hear("bob")
    match each(Ending.all) {
      :last_vote => { _ = enter("di", "vote 8") }
      :departure => close("di")
      :deadline => wait(30s)
    }

    earlier = before_seating(hear("bob"), "bob", row_after_one_ballot)
    expect earlier.contains("(bob 1, cy 1") and earlier.contains("The gallery plays 8 to 7.\n")
    expect earlier.ends_with("champion 0/6 >\n\n")
  })
}

test "asking first gets the first place, even during a ballot whose champion has left" {
  with_server(() => {
    seat_ann()
    line_up(["bob"])
    _ = enter("ann", "1\nquit")
    expect ask("cy", "queue") == place(2)
    expect ask("bob", "queue") == place(1)
    expect ask("di", "play") == "! Wait until the ballot closes.\n"

    for name in ["bob", "cy"] { expect not enter(name, "vote 8").contains("seat") }
    _ = before_seating(enter("di", "vote 8"), "bob", row_after_one_ballot)
    expect enter("di", "queue") == place(2)
    expect who("di").last() == "In line for the seat: cy, di"
  })
}

test "a line can start during a ballot whose champion has left, and its first is seated at the close" {
  with_server(() => {
    seat_ann()
    _ = enter("ann", "1\nquit")
    line_up(["cy"])
    expect who("cy") == ["bob", "cy", "di", "In line for the seat: cy"]

    for name in ["bob", "cy"] { _ = enter(name, "vote 8") }
    last = enter("di", "vote 8")
    for heard in [last, hear("bob"), hear("cy")] {
      _ = before_seating(heard, "cy", row_after_one_ballot)
    }

    expect enter("cy", "3") == use_move
    expect enter("cy", "move 3").starts_with("cy plays 3 to 6.\n")
  })
}

test "whoever queues just as a ballot without a champion closes gets the seat or the next place" {
  with_server(() => {
    seat_ann()
    play_round(1, [8, 8])
    _ = enter("ann", "quit")
    lines: [(Str, Str); 3] = [("bob", "queue"), ("cy", "queue"), ("di", "vote 8")]
    simulate(only: [], () => {
      replies = tasks.map(lines, ((name, line)) => enter(name, line))
      expect replies.all(reply => not reply.contains("! "))
      (first, second) = if replies[2].contains("bob takes") { ("bob", "cy") } else { ("cy", "bob") }
      expect replies[2].contains("{first} takes the champion's seat.")
      expect who("di").last() == "In line for the seat: {second}"
    })
  })
}

test "a vote that comes just after its voter is seated from the line isn't their first move" {
  with_server(flags: ["--ballot-time", "2s"], () => {
    seat_ann()
    line_up(["di"])
    for (move, vote) in [(1, 8), (2, 10), (3, 9)] { play_round(move, [vote, vote, vote]) }
    play_round(4, [7])
    wait(2s)
    expect before_seating(hear("di"), "di", opening_row).contains("The gallery wins the race!")
    catch_up(four)

    for line in ["3", "9", "5"] { expect enter("di", line) == use_move }
    expect enter("di", "vote 3") == "! Only a spectator can do that.\n"
    expect enter("di", "move 5") == barred_opening
    expect enter("di", "3") == use_move
    for name in four { expect hear(name) == "" }
    expect enter("di", "move 3").starts_with("di plays 3 to 4, making 2.\n")
  })
}

test "someone who is seated from the line can use a bare square after their first move" {
  with_server(() => {
    seat_ann()
    line_up(["di"])
    _ = enter("ann", "1\nresign")
    expect ask("di", "1") == use_move
    expect enter("di", "move 1").starts_with("di plays 1 to 3, making 3.\n")

    simulate(only: [], () => {
      _ = tasks.map(four[..3], name => enter(name, "8"))
      expect hear("di").contains("  8 to 7: 3 votes (ann 1, bob 1, cy 1)\n")
      expect enter("di", "3").starts_with("di plays 3 to 6.\n")
    })
  })
}

test "someone who takes the seat at once can use a bare square, even if they last sat from the line" {
  with_server(() => {
    seat_ann()
    line_up(["di"])
    _ = enter("ann", "resign")
    _ = enter("di", "resign\n{each("play", "queue")}")
    expect enter("di", "3").starts_with("di plays 3 to 4, making 2.\n")
  })
}

test "if someone who is seated from the line quits before moving, nobody else has to type move" {
  with_server(() => {
    seat_ann()
    line_up(["di"])
    _ = enter("ann", "resign")
    expect ask("di", "13") == no_such_square
    expect enter("di", "03") == use_move
    _ = enter("di", "quit")

    expect ask("bob", "3") == "! No ballot is open.\n"
    _ = enter("bob", "play")
    expect enter("bob", "3").starts_with("bob plays 3 to 4, making 2.\n")
  })
}

test "someone who gives up their place, and later queues for a free seat, can use a bare square" {
  with_server(() => {
    seat_ann()
    _ = enter("ann", "1\nquit")
    line_up(["cy"])
    expect enter("cy", "unqueue") == "You're out of the line.\n"
    for name in ["bob", "cy"] { _ = enter(name, "vote 8") }
    last = enter("di", "vote 8")
    for heard in [last, hear("bob"), hear("cy")] { expect heard.ends_with(free_seat) }

    expect enter("cy", "queue").starts_with("cy takes the champion's seat.\n")
    expect enter("cy", "3").starts_with("cy plays 3 to 6.\n")
  })
}
