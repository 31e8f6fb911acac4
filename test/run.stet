// Runs the built server on real sockets, with the fullest room and the longest names, trust lists
// and chains that it allows. Tests of behavior and races go in src/main.tests.
import exec
import net
import settings
import unix

const spectator_count = 99

type Client { socket: net.Conn, unread: Text = "" }

fn Client.enter(self, line: Str) { @socket.add("{line}\n".bytes) }

// Reads up to the end of `wanted`, and returns what came before it.
fn Client.wait_for(edit self, wanted: Str) -> Text {
  loop {
    if @unread.cut_text(wanted) is (before, some(after)) {
      skipped: Text = before
      @unread = "{after}"
      return skipped
    }

    @unread.add((@socket.next() else panic("this never came: {wanted}")).utf8_lossy())
  }
}

fn connect(port: net.Port, name: Str, reply: Str) -> Client {
  var client = Client { socket: net.connect("127.0.0.1", port) }
  client.enter(name)
  _ = client.wait_for(reply)
  client
}

fn spectator_name(number: Int) -> Text { "spectator-{(number % spectator_count).zero_pad(6)}" }

fn main() {
  program = Env.get("PROGRAM") else panic("PROGRAM isn't set")
  port = settings.port("PORT") else panic("PORT isn't set")
  command = exec.any_program(program, ["--listen", "127.0.0.1:{port}", "--ballot-time", "8s"])
  :started(server) = exec.start(command, exec.Start { output: :pipe, error: :inherit })
    else panic("the server didn't start")
  if Exec.stream(server, :output)?.next() is none { panic("the server didn't start") }

  var champion = connect(port, "champ", "Welcome"), gallery = List<Client>()
  for number in 0..spectator_count {
    gallery.push(connect(port, spectator_name(number), "Welcome"))
  }

  _ = connect(port, "late", "! The room is full.")

  // The gallery is one great circle, in which each trusts the next eight.
  for number, edit spectator in gallery {
    spectator.enter("trust {List.filled_by(8, i => spectator_name(number + i + 1)).join(" ")}")
    _ = spectator.wait_for("you follow")
  }

  champion.enter("play\nmove 5")
  _ = champion.wait_for("12 to 10, making 3\n")
  gallery[0].enter("vote 9")
  _ = gallery[0].wait_for("proposes")
  for spectator in gallery { spectator.enter("look\nwho") }
  if champion.wait_for("The ballot closes.") != "" { panic("the champion heard of an open ballot") }
  _ = champion.wait_for("{spectator_name(0)}'s advice carried the room, with 99 of 99 votes.")
  longest_chain = List.filled_by(98, i => spectator_name(i + 2)).join(" > ")
  _ = gallery[1].wait_for("Your vote: 9, lent through {longest_chain}.\nThe gallery plays")

  // Everyone votes in the rest of the race.
  for (move, vote) in [(1, 8), (2, 6), (4, 3)] {
    champion.enter("move {move}")
    _ = champion.wait_for("The ballot is open")
    for spectator in gallery { spectator.enter("vote {vote}") }
    _ = champion.wait_for(": 99 votes")
  }

  for edit spectator in gallery { _ = spectator.wait_for("The gallery wins the race!") }

  // On Windows, :term is a kill.
  stopped = exec.stop(server, :term, 10s)
  if stopped is not :exited(0) and Process.system() is not :windows {
    panic("the server didn't stop cleanly")
  }
}
