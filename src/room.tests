type Person = ann | bob | cy | di

// A choice picks among the legal moves, so that random play gets somewhere.
type Step =
  | arrives(Person)
  | departs(Person)
  | sits(Person)
  | chooses(Person, u8)
  | trusts(Person, Person, Person)
  | types(Person, Command)
  | alarm_rings

fn Room.command_by(
  edit self,
  person: Person,
  command: Command,
  now: MonotonicTime,
) -> List<Message> {
  if @stage.people.has(person.name) { @obey(person.name, command, now) } else { [] }
}

fn Room.take_step(edit self, step: Step, edit now: MonotonicTime) -> List<Message> {
  match step {
    :arrives(person) => @join(person.name, now) catch :name_taken | :champion_left(_) { [] }
    :departs(person) => if @stage.people.has(person.name) { @leave(person.name, now) } else { [] }
    :sits(person) => @command_by(person, :play, now)
    :chooses(person, choice) => {
      moves = @stage.board.moves(@stage.turn)
      @command_by(person, :choose(moves[Int(choice) % moves.size]), now)
    }
    :trusts(person, first, second) => @command_by(person, :trust([first.name, second.name]), now)
    :types(person, command) => @command_by(person, command, now)
    :alarm_rings => {
      now = @alarm() else now
      []
    }
  }
}

fn Room.expect_in_order(self, messages: [Message], now: MonotonicTime) {
  // The hub only has outboxes for those who are here.
  expect messages.all(message => message.to.all(name => @stage.people.has(name)))
  for name, _ in @stage.people { expect @voices.has(name) == (@stage.champion != name) }
  for _, voice in @voices {
    expect voice.trusts.all(name => @stage.people.has(name))
    if voice.vote is some(square) {
      expect @stage.is_ballot_open() and @stage.board.is_legal(:gallery, square)
    }
  }

  // Either a clock will move the race on, or anyone may sit down and move.
  expect @stage.board.winner() is none
  match @alarm() {
    some(alarm) => { expect now < alarm <= now + 2m }
    none => {
      expect @stage.champion is none and not @stage.is_ballot_open()
    }
  }
}

test "whatever people do, the room stays in order and is never stuck" (steps: [Step; 80]) {
  var room = Room(Pace { champion: 2m, ballot: 30s }), now = Clock.monotonic()
  for person in Person.all { _ = room.join(person.name, now) }
  for step in steps {
    var messages = room.take_step(step, edit now)
    messages.append(room.advance(now))
    room.expect_in_order(messages, now)
  }
}

fn Room.would_seat(self, name: Str, now: MonotonicTime) -> Bool {
  var trial = copy self
  _ = trial.obey(name, :play, now)
  trial.stage.champion == name
}

// Each step takes a second, and a turn takes three, so champions often run out of time.
test "a free seat is open to all, except for 10 seconds to whoever has just run out of time" (
  steps: [Step; 80],
) {
  var room = Room(Pace { champion: 3s, ballot: 3s }), now = Clock.monotonic()
  var latecomer: Text? = none, ran_out_at = now
  for person in Person.all { _ = room.join(person.name, now) }
  for step in steps {
    now += 1s
    _ = room.take_step(step, edit now)
    if step is :departs(person) and latecomer == person.name { latecomer = none }
    to_move = if room.stage.is_ballot_open() { none } else { room.stage.champion }
    _ = room.advance(now)
    if to_move is not none {
      latecomer = if room.stage.champion is none { to_move } else { none }
      ran_out_at = now
    }

    is_free = room.stage.champion is none and not room.stage.is_ballot_open()
    for name, _ in room.voices {
      has_to_wait = latecomer == name and now - ran_out_at < 10s
      expect room.would_seat(name, now) == (is_free and not has_to_wait)
    }
  }
}
