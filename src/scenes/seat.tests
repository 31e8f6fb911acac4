// Taking the champion's seat, and losing it. The line for it is in line.tests.
import tasks
import server/scenarios { checkpoint, close, wait }
import ../main { with_server }
import ./helpers {
  enter, gather, hear, open_ballot, seat_ann, time_ann_out, told_to_wait, wait_until,
}

with scenarios

test "of those who want the seat at once, one gets it, and votes at once all count" {
  with_server(() => {
    names: [Str; 3] = ["ann", "bob", "cy"]
    gather(names)
    simulate(only: [], () => {
      replies = tasks.map(names, name => enter(name, "play"))
      expect replies.count(reply => reply.contains("! The champion's seat is taken.")) == 2
      _ = tasks.map(names, name => enter(name, "move 1"))
      replies_to_votes = tasks.map(names, name => enter(name, "vote 8"))
      expect replies_to_votes.all(reply => reply.count("  8 to 7: 2 votes") == 1)
    })
  })
}

test "the race outlasts its champion, but nobody takes the seat during a ballot" {
  with_server(() => {
    open_ballot(["bob"])
    close("ann")
    expect enter("bob", "play").ends_with("goes on.\n! Wait until the ballot closes.\n")
    expect enter("bob", "vote 8").ends_with("Type play to take it.\n")
    expect enter("bob", "play").ends_with("  5 to 6\n")
  })
}

test "a champion who quits on their own turn can come back and sit down at once" {
  with_server(() => {
    seat_ann(["bob", "cy"])
    _ = enter("ann", "quit")
    expect enter("again", "ann").contains("Welcome, ann.")
    expect enter("again", "play").starts_with("ann takes the champion's seat.")
  })
}

test "a champion who goes quiet loses the seat, and the race waits for the next" {
  with_server(() => {
    open_ballot(["bob"])
    _ = enter("bob", "vote 8")
    wait(119s)
    expect enter("bob", "play").ends_with("! The champion's seat is taken.\n")
    wait(1s)
    expect hear("bob").starts_with("The champion is out of time")
    wait(1h)
    expect enter("bob", "play").starts_with("bob takes the champion's seat.")
    expect enter("bob", "move 5").starts_with("bob plays 5 to 6.")
    expect enter("ann", "vote 9").contains("ann's advice carried the room")
  })
}

test "a champion who runs out of time waits 10 seconds for the seat, however often they ask" {
  with_server(flags: ["--move-time", "1s"], () => {
    time_ann_out()
    since = checkpoint()  // This is 300 ms after her time ran out.
    expect enter("ann", "play") == told_to_wait(10)
    expect hear("bob") == "" and hear("cy") == ""
    expect enter("ann", "trust bob") == "When you don't vote, you follow bob.\n"
    expect enter("ann", "say Oops.") == "<ann> Oops.\n"

    wait_until(since, 4700ms)
    expect enter("ann", "play") == told_to_wait(5)
    wait_until(since, 9500ms)
    expect enter("ann", "play") == told_to_wait(1)
    expect enter("bob", "who").contains("ann; trusts bob\n")
    expect enter("ann", "play").starts_with("ann takes the champion's seat.")
  })
}

test "the wait for the seat ends when someone else takes it, and a resignation starts none" {
  with_server(flags: ["--move-time", "2s"], () => {
    time_ann_out()
    expect enter("bob", "play").starts_with("bob takes the champion's seat.")
    expect enter("ann", "play").ends_with("! The champion's seat is taken.\n")
    expect enter("bob", "resign\nplay\nresign").count("bob resigns.") == 2
    expect enter("ann", "play").contains("ann takes the champion's seat.")
  })
}

test "a newcomer doesn't inherit the wait for the seat that went with their name" {
  with_server(flags: ["--move-time", "1s"], () => {
    time_ann_out()
    close("ann")
    expect enter("impostor", "ann\nplay").contains("ann takes the champion's seat.")
  })
}

test "if a champion who ran out of time and a spectator both want the seat, the spectator gets it" {
  with_server(flags: ["--move-time", "2s"], () => {
    time_ann_out()
    names: [Str; 2] = ["ann", "bob"]
    replies = simulate(only: [], () => tasks.map(names, name => enter(name, "play")))
    expect replies.all(reply => reply.contains("bob takes the champion's seat."))
    expect replies[0].starts_with(told_to_wait(10))
      or replies[0].ends_with("! The champion's seat is taken.\n")
  })
}
