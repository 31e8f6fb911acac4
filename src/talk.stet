// Handles one connection: it asks for a name, and then passes commands in and messages out.
import net
import rate_limit { Bucket, BucketLimit }
import tasks
import server/listener
import ./command { Mistake }
import ./help
import ./hub { Member }
import ./refusal { Refusal }

const max_line_size = 512
const farewell = "Good night.\n"

// Many lines are passed on to the whole room, so a client that sends faster than this is slowed.
const typing_pace = BucketLimit { n: 5, per: 1s, burst: 20 }

pub const options: listener.Options = listener.Options {
  idle_timeout: 5m,  // to give a name
  shutdown_timeout: 4s,
  files_per_connection: 0,
  memory_per_connection: 512 << 10,
  limits: tasks.Limits { cpu: :per_slice(10s), memory: 16 << 20 },
}

pub fn handle_connection(edit connection: listener.Connection) {
  connection.send("The Gallery Plays Back\n")
  var allowance = Bucket.full(typing_pace, Clock.monotonic())
  member = admit(edit connection, edit allowance) else return connection.send(farewell)
  connection.idle_timeout = forever  // A spectator may only watch. TCP keepalive drops a dead one.
  loop {
    output = member.take_output()
    connection.send(output.text)
    if output.is_last { return }

    typed = next_line(edit connection, edit allowance, member) else continue
    if typed.trim().is_empty() { continue }
    if command.is_quit(typed) { return connection.send(farewell) }

    // People make typing mistakes, so one doesn't end the connection.
    member.submit(command.parse(typed)) catch Mistake(mistake) {
      connection.send("! {mistake.hint}\n")
    }
  }
}

// Asks for a name until the room accepts one. It returns none if the newcomer quits instead.
fn admit(edit connection: listener.Connection, edit allowance: Bucket) -> Member? {
  loop {
    connection.send("What's your name?\n")
    line = next_line(edit connection, edit allowance, none) else continue
    if command.is_quit(line) { return none }
    if command.is_help(line) {
      connection.send("{help.text}\n")
      continue
    }

    return hub.join(command.parse_name(line)) catch e {
      match e {
        Mistake(mistake) => connection.send("! {mistake.hint}\n")
        Refusal(refusal) => connection.send("! {refusal.words()}\n")
      }

      continue
    }
  }
}

// Every line is read here, before its sender has a name and after, and counts toward their pace. It
// returns none if the line was too long, or if the member has output to send first.
fn next_line(
  edit connection: listener.Connection,
  edit allowance: Bucket,
  member: read Member?,
) -> List<u8>? {
  connection.mark_idle()
  line = match member {
    some(known) =>
      try connection.read_line_or(max_line_size, known.bell(), () => known.has_output())
    none => connection.read_line(max_line_size)
  } catch :too_long {
    connection.skip_line()
    keep_pace(edit connection, edit allowance)
    connection.send("! That line is too long.\n")
    return none
  }

  keep_pace(edit connection, edit allowance)
  line
}

// Waits until the client is allowed another line.
fn keep_pace(edit connection: listener.Connection, edit allowance: Bucket) {
  while allowance.try_take(typing_pace, Clock.monotonic()) is :wait(delay) {
    connection.flush()
    if tasks.sleep(delay) is not :woke { fail listener.EndReason.draining }
  }
}

// The listener calls this whenever a connection ends, unless handle_connection returned normally.
pub fn send_goodbye(socket: net.Conn, reason: listener.EndReason) {
  words = match reason {
    :full => "! The server is full.\n"
    :draining => "The club is closing. Good night.\n"
    :idle => "! No name came in time.\n"
    :too_long | :stopped(_) | :closed | :aborted => return
  }

  _ = Net.write(socket, words)
}
