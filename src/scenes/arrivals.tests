// Giving a name, asking for help, and leaving.
import tasks
import server/scenarios { close, wait, write_bytes }
import ../help
import ../main { with_server }
import ./helpers { abandon_ballot, enter, gather, hear, seat_ann }

with scenarios

type Separator = u8 where it is ' ' | '\t' | ','
type Separators = List<Separator> where it.size <= 4

test "people come and go, and a name is free again once its owner has left" {
  with_server(() => {
    expect hear("ann") == "The Gallery Plays Back\nWhat's your name?\n"
    gather(["ann", "bob"])
    expect enter("other", "Bob").ends_with("! That name is taken.\nWhat's your name?\n")
    expect enter("other", "b o b").starts_with("! A name is")

    close("bob")
    expect hear("ann") == "bob leaves.\n"
    expect enter("other", "bob\r").starts_with("Welcome, bob.")
    expect hear("ann") == "bob joins the gallery.\n"
    expect enter("ann", "who") == "ann\nbob\n"
  })
}

test "of those who ask for a name at once, one gets it" {
  with_server(() => {
    replies = simulate(only: [], () => tasks.map_index(3, i => enter("client-{i}", "ann")))
    expect replies.count(reply => reply.contains("Welcome, ann.")) == 1
    expect replies.count(reply => reply.contains("! That name is taken.")) == 2
  })
}

test "a newcomer has five minutes to give a name, but a spectator may watch in silence" {
  with_server(() => {
    gather(["ann"])
    _ = hear("shy")
    wait(299s)
    expect hear("shy") == ""
    wait(1s)
    expect hear("shy") == "! No name came in time.\n"
    wait(12h)
    expect enter("ann", "who") == "ann\n"
  })
}

test "other command words are good names, and so are words that only start like help or quit" {
  with_server(() => {
    gather(["look", "helper", "quit2", "who", "play", "resign", "say", "unvote", "untrust"])
    gather(["queue", "unqueue"])
  })
}

test "help gives the rules, and quit gives up a place" {
  with_server(() => {
    gather(["ann", "bob"])
    expect enter("ann", "help").contains("Carry 6 counters off the far end to win.")
    reply = write_bytes("ann", "quit\n", 1s)
    expect reply.bytes() == "Good night.\n" and reply.is_closed()
    expect hear("bob") == "ann leaves.\n"
  })
}

test "help and quit work at the name prompt, even while newcomers are being turned away" {
  is_turning_away = each(false, true)
  with_server(() => {
    if is_turning_away { abandon_ballot() } else { seat_ann(["bob", "cy"]) }
    _ = hear("di")
    for line in [" HELP, ", "?"] {
      expect enter("di", line) == "{help.text}\nWhat's your name?\n"
    }

    reply = write_bytes("di", "Quit\n", 1s)
    expect reply.bytes() == "Good night.\n" and reply.is_closed()
    expect hear("bob") == "" and hear("cy") == ""
    if not is_turning_away { expect hear("ann") == "" }
  })
}

test "however help or quit is typed, a newcomer is answered as a spectator is, and nobody is told" (
  before: Separators,
  after: Separators,
  capitals: [Bool; 4],
) {
  var word = copy each("quit", "help", "?").bytes
  for at, edit letter in word {
    if capitals[at] { letter = letter.upper_ascii() }
  }

  line = concat([before, word, after, "\n"])
  with_server(() => {
    gather(["ann"])
    _ = hear("di")
    at_prompt = write_bytes("di", line, 1s)
    expect hear("ann") == ""

    in_room = write_bytes("ann", line, 1s)
    prompt = if in_room.is_closed() { "" } else { "What's your name?\n" }
    expect at_prompt.bytes() == concat([in_room.bytes(), prompt])
    expect at_prompt.is_closed() == in_room.is_closed()
  })
}
