// Keeping an open ballot from the champion, even one who leaves and comes back.
import tasks
import server/scenarios { checkpoint, close, wait }
import ../main { with_server }
import ./helpers {
  abandon_ballot, enter, hear, no_vote, open_ballot, row_after_one_ballot, seat_ann, wait_until,
}

with scenarios

type Spectator = bob | cy | di
type Pick = Int where 7 <= it <= 12  // The first of these isn't a legal move.

type Gesture =
  | votes(Spectator, Pick)
  | unvotes(Spectator)
  | trusts(Spectator, Spectator)
  | talks(Spectator)
  | looks(Spectator)

fn make_gesture(gesture: Gesture) {
  _ = match gesture {
    :votes(person, square) => enter(person.name, "vote {square}")
    :unvotes(person) => enter(person.name, "unvote")
    :trusts(person, trusted) => enter(person.name, "trust {trusted.name} ann")
    :talks(person) => enter(person.name, "say Vote 12!")
    :looks(person) => enter(person.name, "look\nwho\nreview")
  }
}

// Returns all that the champion hears of a ballot in which they try everything, and then resign.
// They start ten seconds in, so the clock reads the same whatever the gallery has done.
fn pry_into_ballot(gestures: [Gesture]) -> Text {
  var heard = ""
  open_ballot(["bob", "cy", "di", "ed"])  // Ed never votes, so the ballot stays open.
  since = checkpoint()
  for gesture in gestures { make_gesture(gesture) }
  wait_until(since, 10s)
  for line in [
    "look", "who", "review", "review 1", "vote 8", "8", "unvote", "trust bob", "play", "move 5",
  ] {
    heard.add(enter("ann", line))
  }

  close("bob")
  heard.add(enter("ann", "resign\nplay\nwho\nreview\nreview 1\nmove 1\nresign"))
  heard
}

fn turned_away(seconds: Int) -> Text {
  "! The champion left during this ballot. Try again when it closes, in {seconds}s at most.\n"
    + "What's your name?\n"
}

test "the champion moves, and hears nothing of the gallery's vote until it's over" {
  with_server(() => {
    open_ballot(["bob", "cy", "di"])
    expect enter("bob", "vote 8") == "bob proposes 8 to 7.\n"
    expect enter("bob", "vote 12") == "bob proposes 12 to 10, making 3.\n"
    expect enter("cy", "12").ends_with("cy votes for 12 to 10, making 3.\n")
    expect enter("di", "look")
      .ends_with("So far:\n  12 to 10, making 3: 2 votes (bob 1, cy 1)\n{no_vote}")
    seen = enter("ann", "look")
    expect seen.starts_with("\n        C\n") and seen.ends_with("\n  12 to 10, making 3\n")
    expect ["bob", "cy", "So far"].all(secret => not seen.contains(secret))

    _ = enter("di", "vote 8")
    expect hear("ann").lines().first_items(5) == [
      "The ballot closes.",
      "  12 to 10, making 3: 2 votes (bob 1, cy 1)",
      "  8 to 7: 1 vote (di 1)",
      "The advice of bob, cy carried the room, with 1 vote each.",
      "The gallery plays 12 to 10, making 3.",
    ]
  })
}

test "the champion hears the same from a busy gallery as from a silent one" (
  gestures: [Gesture; 8],
) {
  var of_silent = "", of_busy = ""
  with_server(() => { of_silent = pry_into_ballot([]) })
  with_server(() => { of_busy = pry_into_ballot(gestures) })
  expect of_busy == of_silent and of_busy.contains("ann resigns.")
}

test "the champion can talk to the room, but doesn't hear the gallery" {
  with_server(() => {
    open_ballot(["bob", "cy"])
    expect enter("bob", "say Vote 12!") == "<bob> Vote 12!\n"
    expect enter("ann", "say Take your time.") == "<ann> Take your time.\n"
    expect hear("cy") == "<bob> Vote 12!\n<ann> Take your time.\n"
  })
}

test "the champion doesn't hear the gallery between ballots either" {
  with_server(() => {
    seat_ann(["bob"])
    expect enter("bob", "say If 5 moves, vote 12.") == "<bob> If 5 moves, vote 12.\n"
    expect hear("ann") == ""
  })
}

test "a newcomer joins a ballot whose champion is seated, and can vote in it" {
  with_server(() => {
    open_ballot(["bob", "cy"])
    _ = enter("bob", "vote 12")
    expect enter("di", "di").contains("So far:\n  12 to 10, making 3: 1 vote (bob 1)\n")
    expect enter("di", "vote 8") == "di proposes 8 to 7.\n"
  })
}

test "a champion who quits during a ballot can't come back until it closes" {
  with_server(() => {
    abandon_ballot()
    _ = hear("again")
    expect enter("again", "ann") == turned_away(30)
    wait(17s)
    expect enter("again", "zed") == turned_away(13)
    expect enter("again", "bob") == "! That name is taken.\nWhat's your name?\n"
    expect enter("again", "b o b").starts_with("! A name is")
    expect hear("bob") == "" and hear("cy") == ""

    expect enter("cy", "vote 12").contains("  12 to 10, making 3: 2 votes (bob 1, cy 1)\n")
    expect hear("again") == ""
    expect enter("again", "ann").starts_with("Welcome, ann.")
    expect enter("again", "play").starts_with("ann takes the champion's seat.")
    _ = hear("other")
    expect enter("other", "zed").starts_with("Welcome, zed.")
  })
}

test "a ballot that everyone has dropped out of keeps newcomers out only until its time is up" {
  with_server(flags: ["--ballot-time", "2s"], () => {
    open_ballot(["bob", "cy"])
    for name in ["ann", "bob", "cy"] { close(name) }
    _ = hear("di")
    expect enter("di", "di") == turned_away(2)

    wait(3s)
    welcome = enter("di", "di")
    expect welcome.starts_with("Welcome, di.")
    expect welcome.contains("\n{row_after_one_ballot}\n")
    expect welcome.ends_with("The champion's seat is free. Type play to take it.\n")
  })
}

test "those who arrive just as the champion quits are either in before that, or turned away" {
  with_server(() => {
    open_ballot(["bob", "cy"])
    lines: [(Str, Str); 3] = [("di", "di"), ("ann", "quit"), ("ed", "ed")]
    simulate(only: [], () => {
      replies = tasks.map(lines, ((connection, line)) => enter(connection, line))
      (earlier, later) = hear("bob").cut_text("ann leaves. The ballot goes on.\n")
      expect later == ""
      for (name, reply) in [("di", replies[0]), ("ed", replies[2])] {
        is_in = earlier.contains("{name} joins the gallery.")
        expect reply.contains("Welcome") == is_in and reply.ends_with(turned_away(30)) != is_in
      }
    })
  })
}
