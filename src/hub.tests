type Person = ann | bob | cy

test "each person gets just the messages that are addressed to them, in order" (
  audiences: List<Set<Person>>,
) {
  var state = State { room: Frozen.of(Room(Pace { champion: 2m, ballot: 30s })) }
  var tx = Tx.for_test()
  for person in Person.all { state.outboxes.put(person.name, Outbox {}) }
  var messages = List<Message>()
  for number, audience in audiences {
    messages.push(Message { to: audience.map(person => "{person.name}"), text: "{number}" })
  }

  state.deliver(edit tx, messages)
  for person in Person.all {
    addressed = messages.filter(message => message.to.has(person.name))
    edit outbox = state.outboxes.at_to_edit(person.name)
    expect outbox.empty().text == addressed.map(message => "{message.text}\n").join("")
    expect outbox.empty() == Output { text: "", is_last: false }
  }
}

test "an outbox that overflows keeps what came before, and nothing after" {
  var outbox = Outbox {}
  outbox.add("x".repeat(max_outbox_size))
  expect not outbox.empty().is_last

  for text in ["first", "x".repeat(max_outbox_size), "third"] { outbox.add(text) }
  expect outbox.empty() == Output { text: "first\n! You fell too far behind.\n", is_last: true }
}
