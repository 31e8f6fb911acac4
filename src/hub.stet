// What the connections share: the room, and an outbox for each person in it. A change to the room
// and the messages that it causes are committed together, so everyone hears things in one order.
import shared_state { Queue, SharedState, Table, Tx, Visitor }
import tasks
import ./command { Command }
import ./countdown { Pace }
import ./room { Message, Room }

const max_outbox_size = 256 << 10  // Someone who falls further behind than this is disconnected.
const output_added = tasks.Notify.new()
const room_changed = tasks.Notify.new()

pub shared port Hub = SharedState<State>

// The room is frozen so that emptying an outbox doesn't copy it.
pub type State { room: Frozen<Room>, outboxes: Table<Text, Outbox> = Table() }

type Outbox { texts: Queue<Text> = Queue(), size: Int = 0, has_overflowed: Bool = false }

// What to send to a client next. If `is_last` is set, its connection ends after that.
pub data Output { text: Text, is_last: Bool }

// Stands for a place in the room. However its connection ends, the cleanup gives the place up.
pub unique type Member { name: Text } cleanup leave(name)

fn State.visit_tables(edit self, edit visitor: Visitor) {
  @outboxes.visit_with_rows(edit visitor, (outbox, inner) => outbox.texts.visit(edit inner))
}

pub fn new(pace: Pace) -> SharedState<State> {
  shared_state.new(State { room: Frozen.of(Room(pace)) }, State.visit_tables)
}

fn Outbox.add(edit self, text: Str) {
  if @size + text.size > max_outbox_size { @has_overflowed = true }
  if @has_overflowed { return }
  @size += text.size
  @texts.push_back(text)
}

fn Outbox.empty(edit self) -> Output {
  var text = ""
  while @texts.pop_front() is some(next) { text.add("{next}\n") }
  @size = 0
  if @has_overflowed { text.add("! You fell too far behind.\n") }
  Output { text, is_last: @has_overflowed }
}

fn State.deliver(edit self, edit tx: Tx, messages: [Message]) {
  for message in messages {
    for name in message.to {
      @outboxes.at_to_edit(name).add(message.text)
      tx.wake_all(output_added.derive_from_text(name))
    }
  }
}

// Delivers the messages of a change, and then those of whatever has become due.
fn State.publish(edit self, edit tx: Tx, messages: [Message]) {
  @deliver(edit tx, messages)
  later = @room.edit_value(room => room.advance(Clock.monotonic()))
  @deliver(edit tx, later)
  tx.wake_all(room_changed)
}

fn next_alarm() -> MonotonicTime? { shared_state.read(Hub, state => state.room.alarm()) }

// Moves the room on at each of its alarms, until it's canceled.
pub fn keep_time() {
  while not tasks.is_canceled() {
    alarm = next_alarm()
    wait = alarm.map(time => time - Clock.monotonic()) else forever
    if not room_changed.wait_until(wait, () => next_alarm() != alarm) {
      shared_state.change(Hub, (state, tx) => state.publish(edit tx, []))
    }
  }
}

pub fn join(name: Str) -> Member {
  shared_state.change(Hub, (state, tx) => {
    messages = state.room.edit_value(room => room.join(name, Clock.monotonic()))
    state.outboxes.put(name, Outbox {})
    state.publish(edit tx, messages)
  })

  Member { name }
}

fn leave(name: Str) {
  shared_state.change(Hub, (state, tx) => {
    state.outboxes.remove(name)
    messages = state.room.edit_value(room => room.leave(name, Clock.monotonic()))
    state.publish(edit tx, messages)
  })
}

pub fn Member.submit(self, command: Command) {
  shared_state.change(Hub, (state, tx) => {
    messages = state.room.edit_value(room => room.obey(@name, command, Clock.monotonic()))
    state.publish(edit tx, messages)
  })
}

// This is woken whenever `has_output` may have become true.
pub fn Member.bell(self) -> tasks.Notify { output_added.derive_from_text(@name) }

pub fn Member.has_output(self) -> Bool {
  shared_state.read(Hub, state => {
    outbox = state.outboxes.at(@name)
    outbox.has_overflowed or not outbox.texts.is_empty()
  })
}

pub fn Member.take_output(self) -> Output {
  shared_state.change(Hub, (state, _) => state.outboxes.at_to_edit(@name).empty())
}
