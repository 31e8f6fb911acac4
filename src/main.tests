// These tests run the real main on a simulated network and clock.
import tasks
import server/scenarios { checkpoint, close, send_sigterm, write_bytes }

with scenarios

fn with_server(scenario: fn()) {
  scenarios.run(main, settings: ["--listen", "127.0.0.1:8090"], scenario)
}

fn write(connection: Str, text: Str) -> Text {
  write_bytes(connection, text, 200ms).bytes().utf8_lossy()
}

// Returns what has arrived on the named connection.
fn hear(connection: Str) -> Text { write(connection, "") }

// Types a line, and returns all that has arrived since the connection was last read.
fn enter(connection: Str, line: Str) -> Text { write(connection, "{line}\n") }

// Connects each person under their own name, and reads past the greetings.
fn gather(names: [Str]) {
  for name in names { expect enter(name, name).contains("Welcome, {name}.") }
  for name in names { _ = hear(name) }
}

test "people come and go, and a name is free again once its owner has left" {
  with_server(() => {
    expect hear("ann") == "The Gallery Plays Back\nWhat's your name?\n"
    gather(["ann", "bob"])
    expect enter("other", "Bob").ends_with("! That name is taken.\nWhat's your name?\n")
    expect enter("other", "b o b").starts_with("! A name is")

    close("bob")
    expect hear("ann") == "bob leaves.\n"
    expect enter("other", "bob\r").starts_with("Welcome, bob.")
    expect hear("ann") == "bob joins the gallery.\n"
    expect enter("ann", "who") == "ann\nbob\n"
  })
}

test "of those who ask for a name at once, one gets it" {
  with_server(() => {
    replies = simulate(only: [], () => tasks.map_index(3, i => enter("client-{i}", "ann")))
    expect replies.count(reply => reply.contains("Welcome, ann.")) == 1
    expect replies.count(reply => reply.contains("! That name is taken.")) == 2
  })
}

test "a mistake doesn't cost anyone their place" {
  with_server(() => {
    gather(["ann"])
    expect enter("ann", "") == ""
    expect enter("ann", "dance").starts_with("! That isn't a command.")
    expect enter("ann", "x".repeat(2000)) == "! That line is too long.\n"
    expect enter("ann", "who").contains("ann")
  })
}

test "a web page can't join by posting to the port" {
  with_server(() => {
    gather(["ann"])
    _ = hear("browser")
    expect write_bytes("browser", "POST / HTTP/1.1\r\nHost: x\r\n\r\nbob\n", 1s).is_closed()
    expect hear("ann") == ""
  })
}

test "a shutdown says good night, and doesn't wait for anyone" {
  with_server(() => {
    gather(["ann"])
    since = checkpoint()
    send_sigterm()
    expect hear("ann") == "The club is closing. Good night.\n"
    expect since.exit_codes() == [0]
    expect checkpoint().at - since.at < 1000
  })
}
