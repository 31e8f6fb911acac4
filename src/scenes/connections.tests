// Clients that send bad lines, send too many, or don't read.
import server/scenarios { checkpoint, wait, write_bytes }
import ../main { with_server }
import ./helpers { enter, gather, hear, wait_until, write }

with scenarios

type Padding = Int where 0 <= it <= 2000

// None of these gets a newcomer in while ann is here.
type Chatter = blank | too_long | not_text | nonsense | taken_name | remark

fn Chatter.line(self) -> List<u8> {
  match self {
    :blank => concat(["\n"])
    :too_long => concat(["x".repeat(513), "\n"])
    :not_text => concat([[0xff], "\n"])
    :nonsense => concat(["9 9\n"])
    :taken_name => concat(["ann\n"])
    :remark => concat(["say hi\n"])
  }
}

type Place = Int where 0 <= it <= 38

test "a mistake doesn't cost anyone their place" {
  with_server(() => {
    gather(["ann"])
    expect enter("ann", "") == ""
    expect enter("ann", "dance").starts_with("! That isn't a command.")
    expect enter("ann", "x".repeat(2000)) == "! That line is too long.\n"
    expect enter("ann", "who").contains("ann")
  })
}

test "a line may have 512 bytes, and no more" {
  with_server(() => {
    gather(["ann"])
    expect enter("ann", "say {"x".repeat(508)}") == "<ann> {"x".repeat(508)}\n"
    expect enter("ann", "say {"x".repeat(509)}") == "! That line is too long.\n"
  })
}

test "a newcomer whose line is too long is asked for a name again" {
  with_server(() => {
    _ = hear("ann")
    expect enter("ann", "x".repeat(513)) == "! That line is too long.\nWhat's your name?\n"
    expect enter("ann", "ann").starts_with("Welcome, ann.")
  })
}

test "any line that's refused gets one reply, and its sender can carry on" (
  junk: List<u8>,
  padding: Padding,
) {
  // No name or command starts with a bracket.
  line = concat(["(", junk.filter(byte => byte != '\n'), "x".repeat(padding), "\n"])
  with_server(() => {
    _ = hear("ann")
    for (next, answer) in [("ann", "Welcome"), ("play", "ann takes"), ("resign", "ann resigns")] {
      reply = write_bytes("ann", line, 200ms)
      expect reply.bytes().starts_with("! ") and reply.bytes().utf8_lossy().count("! ") == 1
      expect not reply.is_closed()
      expect enter("ann", next).starts_with(answer)
    }
  })
}

test "a web page can't join by posting to the port" {
  with_server(() => {
    gather(["ann"])
    _ = hear("browser")
    path = "x".repeat(each(0, 600, 100_000))  // A page can make its first line too long to read.
    request = "POST /{path} HTTP/1.1\r\nHost: x\r\n\r\nbob\n"
    expect write_bytes("browser", request, 1s).is_closed()
    expect hear("ann") == ""
  })
}

test "a flood of talk is slowed, and none of it is lost" {
  with_server(() => {
    gather(["ann", "bob"])
    _ = write("ann", "say spam\n".repeat(100))
    at_first = hear("bob").count("<ann> spam\n")
    expect 20 <= at_first <= 23
    wait(20s)
    expect at_first + hear("bob").count("<ann> spam\n") == 100
  })
}

test "a flood of bad names is slowed too" {
  with_server(() => {
    at_first = write("stranger", "9\n".repeat(100)).count("! A name is")
    expect 20 <= at_first <= 23
    wait(20s)
    expect at_first + hear("stranger").count("! A name is") == 100
  })
}

test "whatever a client's lines are, 20 are read at once and the rest at 5 a second" (
  chatter: [Chatter; 38],
  named_at: Place,
) {
  var lines = chatter[..].map(kind => kind.line())
  lines.insert(named_at, concat(["bob\n"]))
  lines.push(concat(["say done\n"]))
  with_server(() => {
    gather(["ann"])
    since = checkpoint()
    _ = write_bytes("bob", lines.flat_map(line => line), 200ms)

    // The fortieth line is due after four seconds.
    wait_until(since, 3700ms)
    expect not hear("ann").contains("<bob> done\n")
    wait(300ms)
    expect hear("ann").contains("<bob> done\n")
  })
}

test "someone who stops reading is dropped, and holds nobody up" {
  with_server(() => {
    gather(["ann", "deaf"])
    remarks = "say {"x".repeat(500)}\n".repeat(20)
    var heard = ""
    for _ in 0..40 {
      heard.add(write("ann", remarks))
      wait(4s)
    }

    heard.add(hear("ann"))
    expect heard.count("<ann> x") == 800
    expect heard.count("deaf leaves.\n") == 1
  })
}

test "someone who falls too far behind is told so, and disconnected" {
  with_server(() => {
    talkers: [Str; 4] = ["ann", "bob", "cy", "di"]
    gather(talkers)
    gather(["slow"])
    for _ in 0..9 {
      for name in talkers { _ = write(name, "say {"x".repeat(500)}\n".repeat(20)) }
      wait(4s)
    }

    backlog = write_bytes("slow", "", 1s)
    expect backlog.bytes().ends_with("! You fell too far behind.\n") and backlog.is_closed()
    expect enter("ann", "who").ends_with("slow leaves.\nann\nbob\ncy\ndi\n")
  })
}
