// Lending a vote.
import tasks
import server/scenarios { close, wait }
import ../main { with_server }
import ./helpers { enter, gather, hear, no_vote, open_ballot, play_round, seat_ann }

with scenarios

test "README.md's example runs as shown" {
  with_server(() => {
    gather(["ann", "bob", "cy"])
    _ = enter("cy", "trust bob")
    _ = enter("ann", "play\nmove 1")
    _ = enter("bob", "vote 12")
    _ = hear("cy")
    wait(30s)
    expect hear("cy").starts_with("""
      10s left.
      The ballot closes.
        12 to 10, making 3: 2 votes (bob 2)
      bob's advice carried the room, with 2 of 2 votes.
      Your vote: 12, lent through bob.
      The gallery plays 12 to 10, making 3.
      """)
  })
}

test "trust passes along a chain and round a circle, and the room hears who carried it" {
  with_server(() => {
    open_ballot(["bob", "cy", "di", "ed", "flo", "gus"])
    expect enter("cy", "trust di bob") == "When you don't vote, you follow di, then bob.\n"
    _ = enter("di", "trust cy")
    _ = enter("ed", "trust bob\nvote 8")
    _ = enter("flo", "vote 8")
    _ = enter("bob", "vote 12")
    expect enter("gus", "who").contains("cy; trusts di, bob\n")
    expect not enter("ann", "who").contains("trusts")

    wait(30s)
    expect hear("di").contains("""
      The ballot closes.
        12 to 10, making 3: 3 votes (bob 3)
        8 to 7: 2 votes (ed 1, flo 1)
      bob's advice carried the room, with 3 of 5 votes.
      Your vote: 12, lent through cy > bob.
      The gallery plays 12 to 10, making 3.
      """)
    expect hear("gus").contains(no_vote)
  })
}

test "trust lasts from one ballot to the next, and applies again when a vote is taken back" {
  with_server(() => {
    open_ballot(["bob", "cy", "di"])
    expect enter("cy", "unvote") == "! You have no vote to take back.\n"
    _ = enter("cy", "trust ann bob")
    wait(32s)
    _ = enter("ann", "move 5")
    _ = enter("bob", "vote 7")
    expect enter("cy", "vote 9\nlook").ends_with("Your vote: 9.\n")
    expect enter("cy", "unvote\nlook").ends_with("Your vote: 7, lent through bob.\n")
    expect enter("cy", "untrust\nlook").contains(no_vote)
  })
}

test "a vote stands when its owner goes on to change whom they trust" {
  with_server(() => {
    open_ballot(["bob", "cy", "di"])
    _ = enter("bob", "vote 12")
    expect enter("cy", "vote 8\ntrust bob\nlook").ends_with("Your vote: 8.\n")
    expect enter("cy", "untrust\nlook").ends_with("Your vote: 8.\n")
  })
}

test "a ballot waits for those who have only lent their votes" {
  with_server(() => {
    open_ballot(["bob", "cy"])
    _ = enter("cy", "trust bob")
    _ = enter("bob", "vote 12")
    expect hear("ann") == ""
    expect enter("cy", "vote 8").contains("  8 to 7: 1 vote (cy 1)\n")
  })
}

test "trust lasts from one race to the next" {
  with_server(() => {
    open_ballot(["bob", "cy"])
    _ = enter("cy", "trust ann bob")
    expect enter("ann", "resign\nplay\nmove 1").contains("The ballot is open")
    _ = enter("bob", "vote 12")
    expect enter("cy", "look").ends_with("Your vote: 12, lent through bob.\n")
    expect enter("cy", "who").contains("cy; trusts ann, bob\n")
  })
}

test "trust in the champion is passed over until they're back in the gallery" {
  with_server(() => {
    seat_ann()
    _ = enter("bob", "trust ann cy")
    play_round(1, [])
    _ = enter("cy", "vote 9")
    expect enter("bob", "look").ends_with("Your vote: 9, lent through cy.\n")

    _ = enter("ann", "resign")
    _ = enter("di", "play\n1")
    _ = enter("cy", "vote 9")
    _ = enter("ann", "vote 8")
    expect enter("bob", "look").ends_with("Your vote: 8, lent through ann.\n")
  })
}

test "a newcomer doesn't inherit the trust that was lent to their name" {
  with_server(() => {
    open_ballot(["bob", "cy"])
    expect enter("cy", "trust cy").starts_with("! You can't lend")
    expect enter("cy", "trust bob zed").starts_with("! You can only trust people who are here.")
    _ = enter("cy", "trust bob")
    close("bob")
    expect hear("cy") == "bob leaves.\nbob is off your trust list.\n"
    expect enter("impostor", "bob\nvote 8").ends_with("bob proposes 8 to 7.\n")
    expect enter("cy", "look").contains("  8 to 7: 1 vote (bob 1)\n")
  })
}

test "a vote, a loan and a departure at once leave each vote counted once" {
  with_server(() => {
    open_ballot(["bob", "cy", "di", "ed"])
    _ = enter("bob", "vote 12")
    _ = enter("ed", "vote 9")
    simulate(only: [], () => {
      _ = tasks.map_index(3, turn => match turn {
        0 => enter("cy", "trust bob ed\nvote 8")
        1 => enter("di", "trust ed\ntrust bob ed")
        else => enter("bob", "quit")
      })

      // Di follows ed whether bob left before the second list or after it.
      wait(30s)
      expect hear("ann").contains(
        "closes.\n  9 to 8, making 2: 2 votes (ed 2)\n  8 to 7: 1 vote (cy 1)\ned's advice"
      )
    })
  })
}
