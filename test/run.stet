// Runs the built server on real sockets, with the fullest room and the longest names, trust lists
// and chains that it allows. Tests of behavior and races go in src/scenes/.
import exec
import net
import settings
import tasks
import unix

const spectator_count = 99

type Client { socket: net.Conn, unread: Text = "" }

fn Client.enter(self, line: Str) { @socket.add("{line}\n".bytes) }

// Reads up to the end of `wanted`, and returns what came before it.
fn Client.wait_for(edit self, wanted: Str) -> Text {
  loop {
    if @unread.cut_text(wanted) is (before, some(after)) {
      skipped: Text = before
      @unread = "{after}"
      return skipped
    }

    @unread.add((@socket.next() else panic("this never came: {wanted}")).utf8_lossy())
  }
}

fn connect(port: net.Port, name: Str, reply: Str) -> Client {
  var client = Client { socket: net.connect("127.0.0.1", port) }
  client.enter(name)
  _ = client.wait_for(reply)
  client
}

fn spectator_name(number: Int) -> Text { "spectator-{(number % spectator_count).zero_pad(6)}" }

const slowest_race =
  "4 9 3 10 5 8 4 9 7 11 9 6 2 4 3 10 5 8 4 9 6 8 1 7 5 4 6 12 7 2 8 10 3 8 9 6 5 4 7 1 9"

const longest_race = """
  4 8 3 9 5 10 7 8 1 7 3 9 2 8 10 7 5 11 4 6 5 4 3 10
  4 9 7 2 6 8 5 7 6 5 7 3 9 12 8 10 9 8 11 6 10 4 11 1 12
  """

// The race's moves are the champion's and the gallery's in turn. The champion's last one ends it,
// by winning or by leaving the gallery just a winning move.
fn play_and_review(edit champion: Client, edit gallery: List<Client>, race: Str) {
  moves = race.words().list()
  champion.enter("play")
  for at in 0..moves.size - 1 by 2 {
    champion.enter("move {moves[at]}")
    _ = champion.wait_for("The ballot is open")
    for spectator in gallery { spectator.enter("vote {moves[at + 1]}") }
    _ = champion.wait_for(": 99 votes")
    for edit spectator in gallery { _ = spectator.wait_for(": 99 votes") }
  }

  _ = tasks.sleep(200ms)  // Otherwise the last move would wait for the limit on lines.
  started = Clock.monotonic()
  champion.enter("move {moves[moves.size - 1]}")
  _ = champion.wait_for("of {moves.size / 2}. Type review")
  taken = Clock.monotonic() - started
  if taken > 1s { panic("judging held the room up for {taken}") }

  everyone = List.filled_by(spectator_count, spectator_name).join(", ")
  for spectator in gallery { spectator.enter("review {moves.size / 2}") }
  for edit spectator in gallery { _ = spectator.wait_for(" ({everyone})\n") }
}

// The whole gallery lines up, last to first, and each resigns to the next.
fn pass_the_seat_down(edit champion: Client, edit gallery: List<Client>) {
  champion.enter("play")
  _ = champion.wait_for("champ takes the champion's seat.")
  for number in reverse 0..spectator_count {
    gallery[number].enter("queue")
    _ = gallery[number].wait_for("You're number {spectator_count - number} in line")
  }

  line = List.filled_by(spectator_count, spectator_name).reversed().join(", ")
  for spectator in gallery { spectator.enter("who") }
  for edit spectator in gallery { _ = spectator.wait_for("\nIn line for the seat: {line}\n") }

  champion.enter("resign")
  for number in reverse 0..spectator_count {
    seating = "wins the race!\n{spectator_name(number)} takes the champion's seat.\n"
    _ = champion.wait_for(seating)
    for edit spectator in gallery { _ = spectator.wait_for(seating) }
    gallery[number].enter("resign")
  }

  _ = champion.wait_for("The champion's seat is free.")
}

fn main() {
  program = Env.get("PROGRAM") else panic("PROGRAM isn't set")
  port = settings.port("PORT") else panic("PORT isn't set")
  command = exec.any_program(program, ["--listen", "127.0.0.1:{port}", "--ballot-time", "8s"])
  :started(server) = exec.start(command, exec.Start { output: :pipe, error: :inherit })
    else panic("the server didn't start")
  if Exec.stream(server, :output)?.next() is none { panic("the server didn't start") }

  var champion = connect(port, "champ", "Welcome"), gallery = List<Client>()
  for number in 0..spectator_count {
    gallery.push(connect(port, spectator_name(number), "Welcome"))
  }

  _ = connect(port, "late", "! The room is full.")

  // The gallery is one great circle, in which each trusts the next eight.
  for number, edit spectator in gallery {
    spectator.enter("trust {List.filled_by(8, i => spectator_name(number + i + 1)).join(" ")}")
    _ = spectator.wait_for("you follow")
  }

  champion.enter("play\nmove 1")
  _ = champion.wait_for("12 to 10, making 3\n")
  gallery[0].enter("vote 9")
  _ = gallery[0].wait_for("proposes")
  for spectator in gallery { spectator.enter("look\nwho") }
  if champion.wait_for("The ballot closes.") != "" { panic("the champion heard of an open ballot") }
  _ = champion.wait_for("{spectator_name(0)}'s advice carried the room, with 99 of 99 votes.")
  longest_chain = List.filled_by(98, i => spectator_name(i + 2)).join(" > ")
  _ = gallery[1].wait_for("Your vote: 9, lent through {longest_chain}.\nThe gallery plays")

  // That ballot ran out of time, so the next takes no votes at first.
  champion.enter("move 5")
  _ = champion.wait_for("The ballot is open")
  for spectator in gallery { spectator.enter("vote 8") }
  for edit spectator in gallery { _ = spectator.wait_for("! The last ballot has just closed.") }
  _ = tasks.sleep(2s)
  for spectator in gallery { spectator.enter("vote 8") }
  _ = champion.wait_for(": 99 votes")

  // Everyone votes in the rest of the race.
  for (move, vote) in [(2, 6), (4, 3)] {
    champion.enter("move {move}")
    _ = champion.wait_for("The ballot is open")
    for spectator in gallery { spectator.enter("vote {vote}") }
    _ = champion.wait_for(": 99 votes")
  }

  for edit spectator in gallery { _ = spectator.wait_for("The gallery wins the race!") }

  // No race takes longer to judge than the first of these, or has more ballots than the second.
  // They were found by going through every race that there can be.
  for race in [slowest_race, longest_race] { play_and_review(edit champion, edit gallery, race) }
  pass_the_seat_down(edit champion, edit gallery)

  // On Windows, :term is a kill.
  stopped = exec.stop(server, :term, 10s)
  if stopped is not :exited(0) and Process.system() is not :windows {
    panic("the server didn't stop cleanly")
  }
}
