// The room's rules. Each change returns the messages that it causes, and uses no port.
import ./command { Command }
import ./picture
import ./race { Board, Side, Square }
import ./report
import ./stage { Stage }
import ./tally
import ./trust { Voice }

pub const max_people = 100

pub data Message { to: List<Text>, text: Text }

pub table Refusal | words: Str {
  name_taken      | "That name is taken."
  room_full       | "The room is full."
  seat_taken      | "The champion's seat is taken."
  ballot_open     | "Wait until the ballot closes."
  no_ballot       | "No ballot is open."
  not_champion    | "Only the champion can do that."
  not_spectator   | "Only a spectator can do that."
  illegal_move    | "Your side has no stack on that square."
}

// Everyone on the stage but the champion has a voice.
pub type Room { stage: Stage = Stage {}, voices: Map<Text, Voice> = Map() }

pub fn Room.new() -> Room { Room {} }

fn Room.to_everyone(self, text: Str) -> Message { Message { to: @stage.people.keys(), text } }

fn Room.to_gallery(self, text: Str) -> Message { Message { to: @voices.keys(), text } }

fn to_one(name: Str, text: Str) -> Message { Message { to: [name], text } }

// Coming and going

pub fn Room.join(edit self, name: Str) -> List<Message> {
  if @stage.people.has(name) { fail Refusal.name_taken }
  if @stage.people.size >= max_people { fail Refusal.room_full }
  arrival = @to_everyone("{name} joins the gallery.")
  @stage.people.add(name)
  @voices[name] = Voice {}
  [arrival, to_one(name, "Welcome, {name}.\n{@look(name)}")]
}

// If the champion leaves, the race waits for whoever takes the seat.
pub fn Room.leave(edit self, name: Str) -> List<Message> {
  @stage.people.swap_remove(name)
  @voices.swap_remove(name)
  if @stage.champion != name { return [@to_everyone("{name} leaves.")] }

  @stage.champion = none
  if @stage.is_ballot_open() { return [@to_everyone("{name} leaves. The ballot goes on.")] }
  [@to_everyone("{name} leaves.\n{@stage.prompt()}")]
}

// Commands

pub fn Room.obey(edit self, name: Str, command: Command) -> List<Message> {
  match command {
    :look => [to_one(name, @look(name))]
    :who => [to_one(name, @stage.roster())]
    :play => @take_seat(name)
    :move(square) => @move(name, square)
    :vote(square) => @vote(name, square)
    :choose(square) => if @voices.has(name) { @vote(name, square) } else { @move(name, square) }
  } catch Refusal(refusal) {
    [to_one(name, "! {refusal.words}")]
  }
}

fn Room.look(self, name: Str) -> Text {
  if not @stage.is_ballot_open() or not @voices.has(name) { return @stage.show() }
  "{@stage.show()}\nSo far:\n{report.standings(@stage.board, tally.count(@voices))}"
}

// A spectator has seen the open ballot, so can't take the seat until it has closed.
fn Room.take_seat(edit self, name: Str) -> List<Message> {
  if @stage.champion is not none { fail Refusal.seat_taken }
  if @stage.is_ballot_open() { fail Refusal.ballot_open }
  @voices.swap_remove(name)
  @stage.champion = name
  [@to_everyone("{name} takes the champion's seat.\n{@stage.show()}")]
}

fn Room.move(edit self, name: Str, square: Square) -> List<Message> {
  if @stage.champion != name { fail Refusal.not_champion }
  if @stage.is_ballot_open() { fail Refusal.ballot_open }
  if not @stage.board.is_legal(:champion, square) { fail Refusal.illegal_move }

  var board = copy @stage.board, news = "{name} plays {picture.describe_move(board, square)}."
  board.play(:champion, square)
  if board.winner() is none and board.moves(:gallery) is [only] {
    news.add("\nThe gallery's only move is {picture.describe_move(board, only)}.")
    board.play(:gallery, only)
    return [@pass_turn(news, board, :champion)]
  }

  [@pass_turn(news, board, :gallery)]
}

fn Room.vote(edit self, name: Str, square: Square) -> List<Message> {
  if not @voices.has(name) { fail Refusal.not_spectator }
  if not @stage.is_ballot_open() { fail Refusal.no_ballot }
  if not @stage.board.is_legal(:gallery, square) { fail Refusal.illegal_move }

  verb = if @voices.any((_, voice) => voice.vote == square) { "votes for" } else { "proposes" }
  @voices[name].vote = square
  [@to_gallery("{name} {verb} {picture.describe_move(@stage.board, square)}.")]
}

// Moving the race on

// Does whatever has become due. Call it after every change.
pub fn Room.advance(edit self) -> List<Message> {
  // Lent votes don't close a ballot early, since their owners may still want to override them.
  has_everyone_voted = not @voices.is_empty() and @voices.all((_, voice) => voice.vote is not none)
  if @stage.is_ballot_open() and has_everyone_voted { @close_ballot() } else { [] }
}

fn Room.close_ballot(edit self) -> List<Message> {
  var board = copy @stage.board
  counted = tally.count(@voices)
  winner = counted.winner(board.moves(:gallery))
  news = "{report.outcome(board, counted, winner)}\nThe gallery plays {picture.describe_move(board, winner)}."
  board.play(:gallery, winner)
  [@pass_turn(news, board, :champion)]
}

// Puts the board that a move led to on the stage, and announces it along with the news of the move.
fn Room.pass_turn(edit self, news: Str, board: Board, next: Side) -> Message {
  if board.winner() is some(winner) { return @end_race("{news}\n{picture.draw(board)}", winner) }
  @clear_votes()
  @stage.board = board
  @stage.turn = next
  @to_everyone("{news}\n{@stage.show()}")
}

fn Room.end_race(edit self, news: Str, winner: Side) -> Message {
  cheer = if winner is :champion {
    "The champion wins the race!"
  } else {
    "The gallery wins the race!"
  }

  @clear_votes()
  @free_seat()
  @stage.board = Board()
  @stage.turn = :champion
  @to_everyone("{news}\n{cheer}\n{@stage.prompt()}")
}

fn Room.clear_votes(edit self) {
  for _, edit voice in @voices { voice.vote = none }
}

// Sends the champion, if there is one, back to the gallery.
fn Room.free_seat(edit self) {
  if @stage.champion.take() is some(name) { @voices[name] = Voice {} }
}
