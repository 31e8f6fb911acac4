// These tests take a room through random evenings, with no server. scenes/ has what clients see.
import ./judge

type Person = ann | bob | cy | di
type Delay = Int where 0 <= it <= 2500  // in milliseconds

// A choice picks among the legal moves, so that random play gets somewhere.
type Step =
  | arrives(Person)
  | departs(Person)
  | sits(Person)
  | queues(Person)
  | chooses(Person, u8)
  | trusts(Person, Person, Person)
  | types(Person, Command)
  | champion_moves(u8)
  | waits(Delay)
  | alarm_rings

// An episode is several steps that get the room somewhere that single steps seldom would. Each kind
// leans toward one subject. One type with all their cases would reach each subject less often.
trait Episode { steps(self) -> List<Step> }

fn steps_of<E: Episode>(episodes: [E]) -> List<Step> {
  episodes.flat_map(episode => episode.steps())
}

// These take races further, and end them more often.
type RaceEpisode = any_steps([Step; 3]) | round(Person, [u8?; 4]) | resignation | returns(Person)

RaceEpisode is Episode {
  fn steps(self) -> List<Step> {
    match self {
      :any_steps(steps) => copy steps[..]
      :round(sitter, choices) => {
        var picks = List<Step>()
        for person in Person.all {
          if choices[Int(person)] is some(choice) { picks.push(:chooses(person, choice)) }
        }

        // The second try comes after any pause in voting.
        [Step.sits(sitter)][..] + picks + [:waits(2000)] + picks + [:alarm_rings, :alarm_rings]
      }
      :resignation => Person.all.map(person => Step.types(person, :resign))
      :returns(person) => [:departs(person), :arrives(person)]
    }
  }
}

// These fill the line for the seat, and leave ballots without a champion.
type LineEpisode =
  | race(RaceEpisode)
  | lines_up(Person, Person)
  | drops_out(Person)
  | moves_and_leaves(Person)

LineEpisode is Episode {
  fn steps(self) -> List<Step> {
    match self {
      :race(episode) => episode.steps()
      :lines_up(first, second) => [:queues(first), :queues(second)]
      :drops_out(person) => [:types(person, :unqueue)]
      :moves_and_leaves(person) => [:sits(person), :champion_moves(0), :departs(person)]
    }
  }
}

// These open a ballot at once if they can, so that it's often open during a pause in voting.
type PauseEpisode = race(RaceEpisode) | runs_out(Delay) | rush(Person, u8) | new_race(Person, u8)

PauseEpisode is Episode {
  fn steps(self) -> List<Step> {
    match self {
      :race(episode) => episode.steps()
      :runs_out(delay) => [:champion_moves(0), :alarm_rings, :champion_moves(0), :waits(delay)]
      :rush(sitter, choice) => [:sits(sitter), :champion_moves(choice)]
      :new_race(sitter, choice) =>
        RaceEpisode.resignation.steps() + PauseEpisode.rush(sitter, choice).steps()
    }
  }
}

const usual_pace = Pace { champion: 2m, ballot: 30s }

// A room that these people have just joined, in this order.
fn room_of(people: [Person], now: MonotonicTime, pace: Pace = usual_pace) -> Room {
  var room = Room(pace)
  for person in people { _ = room.join(person.name, now) }
  room
}

fn Room.command_by(
  edit self,
  person: Person,
  command: Command,
  now: MonotonicTime,
) -> List<Message> {
  if @stage.people.has(person.name) { @obey(person.name, command, now) } else { [] }
}

fn Room.take_step(edit self, step: Step, edit now: MonotonicTime) -> List<Message> {
  match step {
    :arrives(person) => @join(person.name, now) catch :name_taken | :champion_left(_) { [] }
    :departs(person) => if @stage.people.has(person.name) { @leave(person.name, now) } else { [] }
    :sits(person) => @command_by(person, :play, now)
    :queues(person) => @command_by(person, :queue, now)
    :chooses(person, choice) => {
      moves = @stage.board.unbarred_moves(@stage.turn)
      square = moves[Int(choice) % moves.size]
      is_champion = @stage.champion == person.name
      @command_by(person, if is_champion { :move(square) } else { :choose(square) }, now)
    }
    :trusts(person, first, second) => @command_by(person, :trust([first.name, second.name]), now)
    :types(person, command) => @command_by(person, command, now)
    :champion_moves(choice) => {
      champion = Person.from_name(@stage.champion else return []) else panic("it's one of the four")
      @take_step(:chooses(champion, choice), edit now)
    }
    :waits(delay) => {
      now += Duration.from_ms(delay)
      []
    }
    :alarm_rings => {
      now = max(now, @alarm() else now)
      []
    }
  }
}

// Returns what would be sent, and the room that would be left, if the person typed this line now.
fn Room.try_line(self, name: Str, line: Str, now: MonotonicTime) -> (List<Message>, Room) {
  var trial = copy self
  messages = trial.obey(name, command.parse(line), now)
  (messages, trial)
}

fn Room.expect_in_order(self, messages: [Message], now: MonotonicTime) {
  // The hub only has outboxes for those who are here.
  expect messages.all(message => message.to.all(name => @stage.people.has(name)))
  for name, _ in @stage.people { expect @voices.has(name) == (@stage.champion != name) }
  for _, voice in @voices {
    expect voice.trusts.all(name => @stage.people.has(name))
    if voice.vote is some(square) {
      expect @stage.is_ballot_open() and @stage.board.has_stack(:gallery, square)
    }
  }

  // Either a clock will move the race on, or anyone may sit down and move.
  expect @stage.board.winner() is none
  match @alarm() {
    some(alarm) => { expect now < alarm <= now + 2m }
    none => {
      expect @stage.champion is none and not @stage.is_ballot_open() and @line.is_empty()
    }
  }
}

test "whatever people do, the room stays in order and is never stuck" (steps: [Step; 80]) {
  var now = Clock.monotonic(), room = room_of(Person.all, now)
  for step in steps {
    var messages = room.take_step(step, edit now)
    messages.append(room.advance(now))
    room.expect_in_order(messages, now)
  }
}

fn Room.would_seat(self, name: Str, now: MonotonicTime) -> Bool {
  var trial = copy self
  _ = trial.obey(name, :play, now)
  trial.stage.champion == name
}

// Each step takes a second, and a turn takes three, so champions often run out of time.
test "a free seat is open to all, except for 10 seconds to whoever has just run out of time" (
  steps: [Step; 80],
) {
  var now = Clock.monotonic(), room = room_of(Person.all, now, Pace { champion: 3s, ballot: 3s })
  var latecomer: Text? = none, unseated_at = now
  for step in steps {
    now += 1s
    _ = room.take_step(step, edit now)
    if step is :departs(person) and latecomer == person.name { latecomer = none }
    to_move = if room.stage.is_ballot_open() { none } else { room.stage.champion }
    _ = room.advance(now)
    if to_move is not none {
      latecomer = if room.stage.champion is none { to_move } else { none }
      unseated_at = now
    }

    is_free = room.stage.champion is none and not room.stage.is_ballot_open()
    for name, _ in room.voices {
      has_to_wait = latecomer == name and now - unseated_at < 10s
      expect room.would_seat(name, now) == (is_free and not has_to_wait)
    }
  }
}

// The plain model of judging keeps a diary of the evening, and never forgets anything. A visit is
// numbered, so that someone who takes a name isn't whoever had it before.
data Entry { visit: Int, square: Square, is_direct: Bool }
data Page { board: Board, played: Square, entries: List<Entry>, right_moves: List<Square> }

data Diary {
  visits: Map<Text, Int> = Map(),
  visit_count: Int = 0,
  current: List<Page> = [],
  finished: List<List<Page>> = [],
}

fn Page.mattered(self) -> Bool { 0 < @right_moves.size < @board.moves(:gallery).size }

fn Page.word(self, square: Square) -> Str {
  if @right_moves.has(square) { "right" } else { "wrong" }
}

// Notes who is here, and the ballot if it's about to close.
fn Diary.watch(edit self, room: Room, now: MonotonicTime) {
  @visits.retain((name, _) => room.stage.people.has(name))
  for name, _ in room.stage.people {
    @visit_count += 1
    if not @visits.has(name) { @visits[name] = @visit_count }
  }

  is_late = room.stage.countdown is some(countdown) and now >= countdown.ends
  if not room.stage.is_ballot_open() or not (is_late or room.has_everyone_voted()) { return }
  board = room.stage.board
  entries = tally.count(room.voices).casts.map((name, cast) => {
    Entry {
      visit: @visits[name],
      square: cast.square,
      is_direct: room.voices[name].vote is not none,
    }
  })

  right_moves = board.moves(:gallery).filter(square => judge.is_right(board, square))
  @current.push(Page { board, played: winning_move(room), entries, right_moves })
}

// Ends the race if the messages say so, and checks that just then everyone gets its summary.
fn Diary.hear(edit self, messages: [Message]) {
  has_summary =
    not @current.is_empty() and messages.any(message => message.text.contains("wins the race!"))
  if has_summary { @finished.push(replace(edit @current, [])) }
  for name, _ in @visits {
    summaries = messages.filter(message => {
      message.to.has(name) and message.text.starts_with("Ballots that mattered")
    })

    expect summaries.map(message => message.text) == if has_summary { [@summary(name)] } else { [] }
  }
}

// The word for each of the person's votes in those of the ballots that mattered.
fn Diary.verdicts(self, name: Str, pages: [Page], needs_direct: Bool) -> List<Text> {
  pages.filter_map(page => {
    entry = try page.entries.first_where(entry => entry.visit == @visits[name])
    if page.mattered() and (entry.is_direct or not needs_direct) {
      "{page.word(entry.square)}"
    } else {
      none
    }
  })
}

fn Diary.summary(self, name: Str) -> Text {
  pages = @finished.last() else return "! There's no race to review yet."
  mattered = pages.count(page => page.mattered())
  var lines: List<Text> = [
    "Ballots that mattered: {mattered} of {pages.size}. Type review and a number to see one.",
  ]
  for at, page in pages {
    move = picture.describe_move(page.board, page.played)
    if page.mattered() {
      lines.push("  Ballot {at + 1} was {page.word(page.played)}: {move}")
    }
  }

  verdicts = @verdicts(name, pages, false)
  if not verdicts.is_empty() {
    lines.push(
      "Your vote was right in {verdicts.count(word => word == "right")} of {verdicts.size}."
    )
  }

  lines.join("\n")
}

fn Diary.ballot(self, page: Page) -> Text {
  var lines: List<Text> = [picture.draw(page.board)]
  for square in page.board.moves(:gallery) {
    voters = Person.all.map(person => "{person.name}").filter(name => {
      @visits.get(name) is some(visit)
        and page.entries.has(Entry { visit, square, is_direct: true })
    })

    names = if voters.is_empty() { "" } else { " ({voters.join(", ")})" }
    lines.push("  {picture.describe_move(page.board, square)}: {page.word(square)}{names}")
  }

  lines.push("The gallery played {picture.describe_move(page.board, page.played)}.")
  lines.join("\n")
}

fn Diary.expect_agreement(self, edit room: Room, now: MonotonicTime) {
  for name, _ in @visits {
    verdicts = @finished.flat_map(pages => @verdicts(name, pages, true))
    expect room.stage.people[name].right == verdicts.count(word => word == "right")
    expect room.stage.people[name].wrong == verdicts.count(word => word == "wrong")
    expect room.obey(name, :review, now) == [to_one(name, @summary(name))]
  }

  if @finished.last() is some(pages) and @visits.keys().first() is some(name) {
    for at, page in pages {
      expect room.obey(name, :review_ballot(at + 1), now) == [to_one(name, @ballot(page))]
    }
  }
}

test "records, summaries and reviews are as a diary of the evening has them" (
  episodes: [RaceEpisode; 24],
) {
  // They join in reverse, so that the order of names doesn't come from the order of arrival.
  var now = Clock.monotonic(), room = room_of(Person.all.reversed(), now), diary = Diary {}
  _ = room.take_step(:trusts(:di, :cy, :bob), edit now)
  for step in steps_of(episodes[..]) {
    messages = room.take_step(step, edit now)
    diary.watch(room, now)
    if step is not :types(_, :review) { diary.hear(messages) }
    diary.hear(room.advance(now))
    diary.expect_agreement(edit room, now)
  }
}

// The plain model of the line gives out numbered tickets, and serves the lowest.
data Counter { tickets: Map<Text, Int> = Map(), issued: Int = 0 }

fn Counter.order(self) -> List<Text> { @tickets.keys().sorted_by(name => @tickets[name]) }

// Returns the answer that the command should get, or none if it's a try for the seat. Anyone who
// asks gets a ticket, unless the seat can be taken right now.
fn Counter.answer(edit self, name: Str, command: Command, stage: Stage) -> Text? {
  if command is :queue and stage.champion is none and stage.turn is :champion { return none }
  if stage.champion == name { return "! Only a spectator can do that." }
  if command is :unqueue {
    had_ticket = @tickets.swap_remove(name) is not none
    return if had_ticket { "You're out of the line." } else { "! You aren't in line." }
  }

  @issued += 1
  if not @tickets.has(name) { @tickets[name] = @issued }
  "You're number {@tickets.count((_, ticket) => ticket <= @tickets[name])} in line for the seat."
}

// Checks who was seated, and that the room was told of it last and wasn't offered the seat.
fn Counter.expect_fair_seating(edit self, room: Room, was_free: Bool, messages: [Message]) {
  first = @order().first() else return
  expect not messages.any(message => message.text.contains("seat is free"))
  expect messages.count(message => message.text.contains("takes the champion's")) == Int(was_free)
  if not was_free { return }

  expect room.stage.champion == first and not room.stage.is_ballot_open()
  expect messages.last() is some(last)
    and last.to == room.stage.people.keys()
    and last.text.starts_with("{first} takes the champion's seat.")
  @tickets.swap_remove(first)
}

// Who gives a command in this step, and what it is.
fn Step.request(self) -> (Person, Command)? {
  match self {
    :sits(person) => (person, :play)
    :queues(person) => (person, :queue)
    :types(person, command) => (person, command)
    else => none
  }
}

test "the seat goes to whoever has waited longest, and never to one who didn't ask" (
  episodes: [LineEpisode; 40],
) {
  var now = Clock.monotonic(), room = room_of(Person.all, now)
  var counter = Counter {}
  for step in steps_of(episodes[..]) {
    before = copy room
    var messages = room.take_step(step, edit now)
    if step is :departs(person) { counter.tickets.swap_remove(person.name) }
    request = step.request()
    if request is some((person, command))
        and command is :queue | :unqueue
        and before.stage.people.has(person.name) {
      if counter.answer(person.name, command, before.stage) is some(answer) {
        expect messages == [to_one(person.name, answer)]
      } else {
        var trial = copy before
        expect messages == trial.obey(person.name, :play, now)
      }
    }

    if step is :types(_, :say(_)) { messages.clear() }  // Talk may quote the server.
    messages.append(room.advance(now))
    has_gone = messages.any(message => {
      ["wins the race!", "is out of time"].any(words => message.text.contains(words))
    })
      or before.stage.champion is not some(name)
      or not room.stage.people.has(name)
    was_free = has_gone and not room.stage.is_ballot_open()
    if counter.tickets.is_empty() and room.stage.champion is some(seated) {
      expect before.stage.champion == seated
        or (request is some((asker, :play | :queue)) and asker.name == seated)
    }

    counter.expect_fair_seating(room, was_free, messages)
    expect room.line == counter.order()
  }
}

// This tries every first move that can be typed, so it also holds a new board or new rules to
// account.
test "however a race opens, the gallery can force a win, and its first ballot matters" {
  now = Clock.monotonic()
  var room = room_of([:ann], now)
  _ = room.obey("ann", :play, now)
  offer = room.stage.prompt(now)
  square: Square = each(1..=12)
  _ = room.obey("ann", each(Command.move(square), Command.choose(square)), now)

  board = room.stage.board
  has_opened = board != Board()
  expect offer.contains("\n  {square} to") == has_opened
  if has_opened {
    replies = board.moves(:gallery)
    expect room.stage.is_ballot_open()
    expect 0 < replies.count(reply => judge.is_right(board, reply)) < replies.size
  }
}

test "nothing that could be a vote is played as the first move of someone seated from the line" (
  episodes: [LineEpisode; 20],
  square: Square,
) {
  var now = Clock.monotonic(), room = room_of(Person.all, now)
  var is_first_move_from_line = false
  for step in steps_of(episodes[..]) {
    before = copy room.stage
    _ = room.take_step(step, edit now)
    champion = copy room.stage.champion
    if champion != before.champion or room.stage.board != before.board {
      is_first_move_from_line = false
    }

    _ = room.advance(now)
    name = room.stage.champion else continue
    if champion != name { is_first_move_from_line = true }
    bare = room.try_line(name, "{square}", now)
    if is_first_move_from_line {
      expect bare.0 == [to_one(name, "! You're the champion now. Type move and a square.")]
      expect bare.1 == room and room.try_line(name, "vote {square}", now).1 == room
    } else {
      expect bare == room.try_line(name, "move {square}", now)
    }
  }
}

// These are too short for a warning, so a ballot's alarm is its deadline.
type BallotTime = Int where 1000 <= it <= 9000  // in milliseconds

test "no vote is taken just after a ballot runs out of time, and half of each ballot is left" (
  episodes: [PauseEpisode; 30],
  ballot_time: BallotTime,
  square: Square,
) {
  ballot = Duration.from_ms(ballot_time)
  var now = Clock.monotonic(), room = room_of(Person.all, now, Pace { ..usual_pace, ballot })
  var opened_at = now, ballot_ran_out_at = now - 1h
  for step in steps_of(episodes[..]) {
    was_open = room.stage.is_ballot_open()
    _ = room.take_step(step, edit now)
    if room.stage.is_ballot_open() and not was_open { opened_at = now }
    if room.stage.is_ballot_open() and now >= opened_at + ballot { ballot_ran_out_at = now }
    _ = room.advance(now)
    if not room.stage.is_ballot_open() { continue }

    expect room.alarm() == opened_at + ballot
    is_paused = now - ballot_ran_out_at < 2s and (now - ballot_ran_out_at) * 2 < ballot
    is_legal = room.stage.board.has_stack(:gallery, square)
    for name, _ in room.voices {
      for line in ["{square}", "vote {square}"] {
        (messages, after) = room.try_line(name, line, now)
        if is_paused {
          refusal = "! The last ballot has just closed. Check the board, and vote again."
          expect messages == [to_one(name, refusal)] and after == room
        } else {
          expect (after.voices[name].vote == square) == is_legal
        }

        (_, at_half_time) = room.try_line(name, line, max(now, opened_at + ballot / 2))
        expect (at_half_time.voices[name].vote == square) == is_legal
      }
    }
  }
}
