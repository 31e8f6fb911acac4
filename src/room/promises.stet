// The terms that the room's claims are written in. They come from NOTES.md, and call none of the
// room's methods, so a slip in one of those doesn't change them too. Nothing here runs in the
// server.
part of room

// Messages

// The hub only has outboxes for those who are in the room, and would panic at any other name.
spec fn can_deliver(room: Room, messages: [Message]) -> Bool {
  every message in messages {
    every name in message.to { room.stage.people.has(name) }
  }
}

// Whether the first message tells everyone the outcome of the room's ballot.
spec fn announces_outcome(room: Room, messages: [Message]) -> Bool {
  messages.first() is some(first)
    and first.to == room.stage.people.keys()
    and first.text == report.outcome(room.stage.board, tally.count(room.voices), winning_move(room))
}

// Whether the messages are one for each person, with their own summary, or none if none are due.
spec fn are_summaries(messages: [Message], are_due: Bool, stage: Stage) -> Bool {
  if not are_due { return messages.is_empty() }
  names = stage.people.keys()
  stage.has_ballots_for_votes() and messages.size == names.size and every at, name in names {
    messages[at].to == [name] and messages[at].text == stage.summary(name)
  }
}

// Whether the champion gets just the first message and the last, apart from the summaries that
// follow those at the end of a race.
spec fn tells_only_result(
  champion: Text,
  has_ended: Bool,
  stage: Stage,
  messages: [Message],
) -> Bool {
  end = messages.size - (if has_ended { stage.people.size } else { 0 })
  end >= 0
    and are_summaries(messages[end..], has_ended, stage)
    and every i in 1..end - 1 { not messages[i].to.has(champion) }
}

// Votes and trust

spec fn keeps_other_voices(before: Room, after: Room, name: Str) -> Bool {
  every other: Text {
    other == name or identical(after.voices.get(other), before.voices.get(other))
  }
}

spec fn has_no_votes(room: Room) -> Bool {
  every _, voice in room.voices { voice.vote is none }
}

// Whether every spectator is still one and has the same list, apart from any who has been seated,
// and a returning champion has none.
spec fn keeps_trust(before: Room, after: Room, seated: Text?) -> Bool {
  every owner: Text {
    match before.voices.get(owner) {
      some(_) if seated == owner => not after.voices.has(owner)
      some(voice) => after.voices.get(owner) is some(kept) and kept.trusts == voice.trusts
      none => after.voices.get(owner) is not some(added) or added.trusts.is_empty()
    }
  }
}

// Whether a ballot is open, and it's been 2 seconds or half a ballot's time since any ran out.
spec fn takes_votes(room: Room, now: MonotonicTime) -> Bool {
  room.stage.turn is :gallery
    and (room.voting_paused_at is not some(closed)
      or now - closed >= 2s
      or now - closed >= room.stage.pace.ballot / 2)
}

// Whether a command has left any pause in voting alone, and has given a ballot that it opened all
// of its time. A pause is at most half of that, so at least half is left in which to vote.
spec fn keeps_time_to_vote(before: Room, now: MonotonicTime, after: Room) -> Bool {
  has_opened = after.stage.is_ballot_open() and not before.stage.is_ballot_open()
  after.voting_paused_at == before.voting_paused_at
    and if has_opened {
      after.stage.countdown?.ends == now + before.stage.pace.ballot
    }
}

// What `owner`'s vote should be once `speaker` has given the command.
spec fn vote_after(
  room: Room,
  speaker: Str,
  command: Command,
  now: MonotonicTime,
  owner: Text,
) -> Square? {
  stage = room.stage
  is_own = speaker == owner
  match command {
    :vote(square) | :choose(square)
      if is_own and takes_votes(room, now) and stage.board.has_stack(:gallery, square) => square
    :unvote if is_own => none
    :resign if stage.champion == speaker => none
    else => room.voices.get(owner)?.vote
  }
}

// Whom `owner` should trust once `speaker` has given the command.
spec fn trusts_after(room: Room, speaker: Str, command: Command, owner: Text) -> [Text] {
  if speaker == owner
      and command is :trust(names)
      and every trusted in names { trusted != owner and room.stage.people.has(trusted) } {
    return names
  }

  if room.voices.get(owner) is some(voice) { voice.trusts } else { [] }
}

// The seat and the line

// Whether an open ballot still has its champion in the seat, or else has nobody in the room who
// wasn't already one of its spectators. Any newcomer might be the champion under another name.
spec fn keeps_champion_out(before: Room, after: Room) -> Bool {
  if after.stage.turn is not :gallery { return true }
  if after.stage.champion is some(champion) { return before.stage.champion == champion }
  before.stage.turn is :gallery and every name, _ in after.stage.people { before.voices.has(name) }
}

// Whether the command has only given its own speaker a place, at the end of the line, or taken
// theirs away. A spectator who asks always has one, unless the seat is there to be taken.
spec fn is_line_after(room: Room, speaker: Text, command: Command, line: [Text]) -> Bool {
  match command {
    :queue
      if (room.stage.champion is not none or room.stage.turn is :gallery)
        and room.stage.champion != speaker
        and not room.line.has(speaker) => line == room.line + [speaker]
    :unqueue => line == room.line.filter(name => name != speaker)
    else => line == room.line
  }
}

// Whether the seat is free between ballots, and this person has no wait for it that's still
// running.
spec fn is_seat_open_to(stage: Stage, name: Str, now: MonotonicTime) -> Bool {
  stage.champion is none
    and stage.turn is :champion
    and (stage.seat_wait is not some(wait) or wait.name != name or now >= wait.countdown.ends)
}

// Whether the command has seated nobody but its own speaker, who asked with nobody in line.
spec fn seats_only_speaker(before: Room, speaker: Str, command: Command, after: Room) -> Bool {
  has_asked = command is :play | :queue
  is_fair = if after.stage.champion is some(champion) and before.stage.champion != champion {
    champion == speaker and has_asked and before.line.is_empty()
  } else {
    true
  }

  // A spectator only loses their voice by taking the seat.
  keeps_voices = every owner, _ in before.voices {
    after.voices.has(owner) or (owner == speaker and has_asked and after.stage.champion == speaker)
  }

  // No command starts a wait for the seat or lengthens one, and taking the seat ends it.
  keeps_wait = after.stage.seat_wait
    == if after.stage.champion is none { before.stage.seat_wait } else { none }
  is_fair and keeps_voices and keeps_wait
}

// Whether there's no champion and no open ballot, once any turn or ballot that's due has ended.
spec fn is_seat_due_to_be_free(room: Room, now: MonotonicTime) -> Bool {
  is_empty = room.stage.champion is none
  if room.stage.turn is :champion { return is_empty or is_time_up(room.stage, now) }
  is_due_to_close(room, now) and (is_empty or closes_race(room))
}

spec fn due_to_be_seated(room: Room, now: MonotonicTime) -> Text? {
  if is_seat_due_to_be_free(room, now) { room.line.first() } else { none }
}

// Whether a seat that was due to be free has gone to the first in line, and any other is as it was.
spec fn fills_seat_from_line(before: Room, now: MonotonicTime, after: Room) -> Bool {
  stage = after.stage
  if not is_seat_due_to_be_free(before, now) {
    return stage.champion == before.stage.champion
      and stage.must_type_move == before.stage.must_type_move
      and after.line == before.line
  }

  first = before.line.first()
    else return stage.champion is none and not stage.must_type_move and after.line.is_empty()

  // They get a full turn, and never a ballot that they've seen. Their first move needs the word, so
  // that a vote which is on its way isn't played. Those behind them move up.
  stage.champion == first
    and stage.turn is :champion
    and stage.countdown?.ends == now + before.stage.pace.champion
    and stage.must_type_move
    and after.line == before.line[1..]
}

// Whether a champion who has run out of time has to wait 10 seconds for the seat, and nobody else
// does. The wait is over once someone else is seated.
spec fn is_seat_wait_after(
  before: Stage,
  seated: Text?,
  now: MonotonicTime,
  after: SeatWait?,
) -> Bool {
  if seated is not none { return after is none }
  if before.is_ballot_open() or not is_time_up(before, now) { return after == before.seat_wait }
  after is some(wait) and before.champion == wait.name and wait.countdown.ends == now + 10s
}

// Turns and moves

// Whether it's the same side's turn, on the same board and the same terms, with the same champion
// and deadline.
spec fn keeps_turn(before: Stage, after: Stage) -> Bool {
  after.board == before.board
    and after.turn == before.turn
    and after.champion == before.champion
    and after.must_type_move == before.must_type_move
    and after.countdown?.ends == before.countdown?.ends
}

spec fn is_time_up(stage: Stage, now: MonotonicTime) -> Bool {
  stage.countdown is some(countdown) and now >= countdown.ends
}

// Its seat is free, unless someone has been seated from the line.
spec fn is_new_race(stage: Stage, seated: Text?) -> Bool {
  stage.board == Board() and stage.turn is :champion and stage.champion == seated
}

// Whether the race goes on from this board, or else was won on it and a new one is set up.
spec fn goes_on_from(board: Board, next: Side, stage: Stage, seated: Text?) -> Bool {
  if board.winner() is none {
    stage.board == board and stage.turn == next
  } else {
    is_new_race(stage, seated)
  }
}

// Whether it's the champion's turn, and they may move the stack on this square by this command.
spec fn may_move(stage: Stage, command: Command, square: Square) -> Bool {
  stage.turn is :champion
    and stage.board.has_stack(:champion, square)
    and not (square == 5 and stage.board == Board())
    and (command is :move(_) or not stage.must_type_move)
}

// Whether the race goes on from the champion's move, and from the gallery's if it has only one.
spec fn plays_move(before: Board, square: Square, stage: Stage) -> Bool {
  if not before.has_stack(:champion, square) { return false }
  board = before.after(:champion, square)
  if board.winner() is none and board.moves(:gallery) is [only] {
    goes_on_from(board.after(:gallery, only), :champion, stage, seated: none)
  } else {
    goes_on_from(board, :gallery, stage, seated: none)
  }
}

// Whether the command is the champion's resignation, or their move and the race is won by it or by
// the gallery's only reply.
spec fn ends_race(stage: Stage, speaker: Str, command: Command) -> Bool {
  if stage.champion != speaker { return false }
  match command {
    :resign => true
    :move(square) | :choose(square) if may_move(stage, command, square) => {
      board = stage.board.after(:champion, square)
      board.winner() is not none
        or (board.moves(:gallery) is [only] and board.after(:gallery, only).winner() is not none)
    }
    else => false
  }
}

// Whether the stage has changed as it should once `speaker` has given the command. The champion can
// always resign, or make any legal move but an opening 5, though their first from the line needs
// the word. Anyone who needn't wait can take a free seat that nobody is in line for. No other
// command touches the board, the seat or the clock.
spec fn obeys_on_stage(
  before: Stage,
  line: [Text],
  speaker: Str,
  command: Command,
  now: MonotonicTime,
  after: Stage,
) -> Bool {
  is_champion = before.champion == speaker
  match command {
    :move(square) | :choose(square) if is_champion and may_move(before, command, square) =>
      plays_move(before.board, square, after) and not after.must_type_move
    :resign if is_champion => is_new_race(after, seated: none)
    :play | :queue if line.is_empty() and is_seat_open_to(before, speaker, now) => {
      keeps_race = after.board == before.board and after.turn is :champion
      keeps_race and after.champion == speaker and not after.must_type_move
    }
    else => keeps_turn(before, after)
  }
}

// Closing a ballot

// Whether the open ballot's time is up, or there are spectators and each has voted directly.
spec fn is_due_to_close(room: Room, now: MonotonicTime) -> Bool {
  is_time_up(room.stage, now)
    or (room.voices.size > 0 and every _, voice in room.voices { voice.vote is not none })
}

// The move that wins the ballot. `tally.count` and `Tally.winning_move` claim what that is.
fn winning_move(room: Room) -> Square {
  tally.count(room.voices).winning_move(room.stage.board.moves(:gallery))
}

// Whether the open ballot's winning move ends the race.
spec fn closes_race(room: Room) -> Bool {
  room.stage.board.after(:gallery, winning_move(room)).winner() is not none
}

spec fn plays_winning_move(before: Room, after: Room, seated: Text?) -> Bool {
  board = before.stage.board.after(:gallery, winning_move(before))
  goes_on_from(board, :champion, after.stage, seated)
}

// Whether the race goes on from this move, which is legal, and no legal move had more votes.
spec fn plays_unbeaten(before: Room, played: Square, after: Stage) -> Bool {
  board = before.stage.board
  counted = tally.count(before.voices)
  board.has_stack(:gallery, played)
    and goes_on_from(board.after(:gallery, played), :champion, after, seated: none)
    and every other in board.moves(:gallery) { counted.votes(other) <= counted.votes(played) }
}

// Records and reviews

spec fn advice_in(counted: Tally, name: Text) -> Square? {
  if counted.casts.get(name) is some(cast) and cast.chain.size == 1 { cast.square } else { none }
}

// Only a direct vote is advice, and it was played if it was for the winning move.
spec fn has_advice_added(
  before: Record,
  after: Record,
  vote: Square?,
  played: Square,
  winner: Side?,
) -> Bool {
  is_credited(before, after, advised: Int(vote is not none), played: Int(vote == played), winner)
}

spec fn credits_advisers(before: Room, after: Room) -> Bool {
  played = winning_move(before)
  winner = before.stage.board.after(:gallery, played).winner()
  every name, record in before.stage.people {
    after.stage.people.get(name) is some(credited)
      and has_advice_added(record, credited, before.voices.get(name)?.vote, played, winner)
  }
}

// Whether the race's played advice has counted as winning for all but the resigner.
spec fn settles_resignation(before: Stage, resigner: Str, after: Stage) -> Bool {
  every name, record in before.people {
    after.people.get(name) is some(settled)
      and settled.winning == record.winning + (if name == resigner { 0 } else { record.this_race })
      and settled.this_race == 0
      and settled.played == record.played
      and settled.advised == record.advised
  }
}

// A person's votes once a ballot has closed, in which theirs may have been counted.
spec fn votes_after(record: Record, counted: Cast?, ballot: Size) -> [Vote] {
  cast = counted else return record.votes
  record.votes + [Vote { ballot, square: cast.square, is_direct: cast.chain.size == 1 }]
}

spec fn has_vote_added(before: Record, after: Record, counted: Cast?, ballot: Size) -> Bool {
  holds_unjudged(before, votes_after(before, counted, ballot), after)
}

// Whether the open ballot has joined the closed ones, and each counted vote has joined its own
// owner's. If it ended the race, they've all been judged.
spec fn keeps_ballot(before: Room, after: Stage) -> Bool {
  stage = before.stage
  ballots = stage.ballots + [Ballot { board: stage.board, played: winning_move(before) }]
  has_ballots = if closes_race(before) {
    after.has_review_of(ballots)
  } else {
    after.ballots == ballots and after.review == stage.review
  }

  has_ballots
    and every name, record in after.people { keeps_vote(before, name, after.review, record) }
}

spec fn keeps_vote(before: Room, owner: Text, review: [Judgment], after: Record) -> Bool {
  earlier = before.stage.people.get(owner) else return false
  cast = tally.count(before.voices).casts.get(owner)
  votes = votes_after(earlier, cast, before.stage.ballots.size)
  if closes_race(before) {
    holds_judged(earlier, votes, review, after)
  } else {
    holds_unjudged(earlier, votes, after)
  }
}

// The stage that a change leaves, which the proof in secrecy.stet relies on

// What a move leaves on the stage, which can't depend on votes or trust since it isn't given them.
fn stage_after(before: Stage, board: Board, next: Side, now: MonotonicTime) -> Stage {
  proved require before.has_ballots_for_votes()
  claim never panics
  claim terminates

  if board.winner() is some(winner) { return stage_after_race(before, winner, now) }
  var stage = Stage { ..before, board, turn: next }
  stage.restart_clock(now)
  stage
}

fn stage_after_race(before: Stage, winner: Side, now: MonotonicTime) -> Stage {
  proved require before.has_ballots_for_votes()
  claim never panics
  claim terminates

  var stage = Stage { ..before, champion: none, must_type_move: false }
  stage.start_next_race(winner, now)
  stage
}

fn stage_after_resignation(before: Stage, champion: Str, now: MonotonicTime) -> Stage {
  proved require before.has_ballots_for_votes() and before.people.has(champion)
  claim never panics
  claim terminates

  var stage = copy before
  stage.people[champion].forfeit_race()
  stage_after_race(stage, :gallery, now)
}
