// The champion's moves, passing the turn, and ending a race.
part of room

// Someone who is seated from the line doesn't choose the moment, so may have meant this as a vote.
fn Room.move_by_bare_square(
  edit self,
  name: Str,
  square: Square,
  now: MonotonicTime,
) -> List<Message> {
  if @stage.must_type_move { fail Refusal.must_type_move }
  @move(name, square, now)
}

fn Room.move(edit self, name: Str, square: Square, now: MonotonicTime) -> List<Message> {
  if @stage.champion != name { fail Refusal.not_champion }
  if @stage.is_ballot_open() { fail Refusal.ballot_open }
  if not @stage.board.has_stack(:champion, square) { fail Refusal.no_stack }
  if @stage.board.is_barred(square) { fail Refusal.barred_opening }

  @stage.must_type_move = false
  (news, board, next) = play_champion(@stage.board, name, square)
  @pass_turn(news, board, next, now)
}

// Plays the champion's move, and the gallery's reply if it has only one. It returns the news of
// that, the board, and the side that's to move.
fn play_champion(before: Board, name: Str, square: Square) -> (Text, Board, Side) {
  proved require before.has_stack(:champion, square)

  news = "{name} plays {picture.describe_move(before, square)}."
  board = before.after(:champion, square)
  if board.winner() is none and board.moves(:gallery) is [only] {
    reply = "The gallery's only move is {picture.describe_move(board, only)}."
    return ("{news}\n{reply}", board.after(:gallery, only), :champion)
  }

  (news, board, :gallery)
}

// Puts the board that a move led to on the stage, and announces it along with the news of the move.
fn Room.pass_turn(
  edit self,
  news: Str,
  board: Board,
  next: Side,
  now: MonotonicTime,
) -> List<Message> {
  proved require @stage.seat_wait is none and not @stage.must_type_move
  claim keeps_trust(old self, self, seated: none) and has_no_votes(self)
  claim goes_on_from(board, next, @stage, seated: none)
  claim identical(@stage, stage_after(old @stage, board, next, now))
  claim can_deliver(self, result)
  claim every name: Text { @stage.people.has(name) == (old @stage).people.has(name) }
  claim if board.winner() is none { @stage.champion == old @stage.champion }
  spec has_ended = board.winner() is not none
  claim if has_ended { judges_race(old @stage, @stage) } else { keeps_history(old @stage, @stage) }
  claim result.first() is some(first)
    and first.text == turn_text(news, board, @stage, @line, now)
    and first.to == @stage.people.keys()
  claim are_summaries(
    result[1..],
    are_due: has_ended and not (old @stage).ballots.is_empty(),
    @stage,
  )
  claim every name, record in old @stage.people {
    @stage.people.get(name) is some(after) and settles_advice(record, after, board.winner())
  }

  var summaries = List<Message>()
  if board.winner() is some(winner) {
    summaries = @end_race(winner, now)
  } else {
    @clear_votes()
    @stage.board = board
    @stage.turn = next
    @stage.restart_clock(now)
  }

  [@to_everyone(turn_text(news, board, @stage, @line, now))] + summaries
}

// The champion hears this, so it's made without the votes and the trust.
fn turn_text(news: Str, board: Board, stage: Stage, line: [Text], now: MonotonicTime) -> Text {
  proved require stage.times_someone()

  var text = "{news}\n{picture.draw(board)}"
  if board.winner() is some(winner) { text.add("\n{cheer(winner)}") }
  with_prompt(text, stage, line, now)
}

// An open ballot is thrown away unseen. The champion may have advised earlier in the race, and
// can't award themselves the win.
fn Room.resign(edit self, name: Str, now: MonotonicTime) -> List<Message> {
  claim fails == (old @stage.champion != name)
  claim if fails { identical(self, old self) }
  claim if succeeds {
    keeps_trust(old self, self, seated: none) and has_no_votes(self)
  }

  claim if succeeds {
    is_new_race(@stage, seated: none) and can_deliver(self, result)
  }

  claim if succeeds { settles_resignation(old @stage, name, @stage) }
  claim if succeeds {
    identical(@stage, stage_after_resignation(old @stage, name, now))
  }

  claim if succeeds { judges_race(old @stage, @stage) }
  claim if succeeds {
    result.first() is some(first)
      and first.text == resignation_text(name, @stage, @line, now)
      and first.to == @stage.people.keys()
      and are_summaries(result[1..], are_due: not (old @stage).ballots.is_empty(), @stage)
  }

  if @stage.champion != name { fail Refusal.not_champion }
  @stage.people[name].forfeit_race()
  summaries = @end_race(:gallery, now)
  [@to_everyone(resignation_text(name, @stage, @line, now))] + summaries
}

fn resignation_text(name: Str, stage: Stage, line: [Text], now: MonotonicTime) -> Text {
  proved require stage.times_someone()

  with_prompt("{name} resigns.\n{cheer(:gallery)}", stage, line, now)
}

// Returns everyone's summary of the race, unless it had no closed ballot.
fn Room.end_race(edit self, winner: Side, now: MonotonicTime) -> List<Message> {
  claim keeps_trust(old self, self, seated: none) and has_no_votes(self)
  claim is_new_race(@stage, seated: none)
  claim identical(@stage, stage_after_race(old @stage, winner, now))
  claim can_deliver(self, result)
  claim every name: Text { @stage.people.has(name) == (old @stage).people.has(name) }
  claim judges_race(old @stage, @stage)
  claim are_summaries(result, are_due: not (old @stage).ballots.is_empty(), @stage)
  claim every name, record in old @stage.people {
    @stage.people.get(name) is some(after) and settles_advice(record, after, winner)
  }

  @clear_votes()
  free_seat(edit @stage, edit @voices)
  has_summary = not @stage.ballots.is_empty()
  @stage.start_next_race(winner, now)
  if has_summary { summaries_for(@stage) } else { [] }
}

fn summaries_for(stage: Stage) -> List<Message> {
  proved require stage.has_ballots_for_votes()
  claim are_summaries(result, are_due: true, stage)

  stage.people.keys().map(name => to_one(name, stage.summary(name)))
}

table cheer(winner: Side) -> Str {
  :champion => "The champion wins the race!"
  :gallery  => "The gallery wins the race!"
}
