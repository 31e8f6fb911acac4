// Closing a ballot: its result is announced and kept, and the winning move is played.
part of room

fn Room.close_ballot(edit self, now: MonotonicTime) -> List<Message> {
  proved require @stage.is_ballot_open()
  claim keeps_trust(old self, self, seated: none) and not @stage.is_ballot_open()
  claim plays_winning_move(old self, self, seated: none) and announces_outcome(old self, result)
  claim credits_advisers(old self, self)
  claim keeps_ballot(old self, @stage)
  claim can_deliver(self, result)
  claim @stage.must_type_move == old @stage.must_type_move

  // The champion hears the outcome, the move and any summary, but not whom each vote was lent
  // through.
  claim if old @stage.champion is some(champion) {
    tells_only_result(champion, has_ended: closes_race(old self), @stage, result)
  }

  // The move that's played is one that no legal move beat.
  claim any played: Square { plays_unbeaten(old self, played, @stage) }

  board = @stage.board
  counted = tally.count(@voices)
  played = counted.winning_move(board.moves(:gallery))

  announcements = @announce_outcome(counted, played)
  record_votes(edit @stage.people, counted, @stage.ballots.size, played)
  @stage.ballots.push(Ballot { board, played })

  // `credits_advisers` is proved in two halves: the advice is added here, and settled by the move.
  prove every name, record in (old @stage).people {
    @stage.people.get(name) is some(added)
      and has_advice_added(record, added, (old @voices).get(name)?.vote, played, winner: none)
  }

  news = "The gallery plays {picture.describe_move(board, played)}."
  announcements + @pass_turn(news, board.after(:gallery, played), :champion, now)
}

// Tells everyone the outcome, and then each spectator who didn't vote where their vote went.
fn Room.announce_outcome(self, counted: Tally, played: Square) -> List<Message> {
  claim can_deliver(self, result)
  claim result.first() is some(first)
    and first.to == @stage.people.keys()
    and first.text == report.outcome(@stage.board, counted, played)
  claim if @stage.champion is some(champion) {
    every i in 1..result.size { not result[i].to.has(champion) }
  }

  var messages: List<Message> = [@to_everyone(report.outcome(@stage.board, counted, played))]
  for name, voice in @voices {
    if voice.vote is none { messages.push(to_one(name, report.route(counted, name))) }
  }

  messages
}

fn record_votes(edit people: Map<Text, Record>, counted: Tally, ballot: Size, played: Square) {
  claim every name: Text { people.has(name) == (old people).has(name) }
  claim every name, record in people {
    has_advice_added((old people)[name], record, advice_in(counted, name), played, winner: none)
      and has_vote_added((old people)[name], record, counted.casts.get(name), ballot)
  }

  for name, edit record in people {
    invariant every other, current in people {
      vote = if _rest.has(other) { none } else { advice_in(counted, other) }
      cast = if _rest.has(other) { none } else { counted.casts.get(other) }
      has_advice_added((old people)[other], current, vote, played, winner: none)
        and has_vote_added((old people)[other], current, cast, ballot)
    }

    cast = counted.casts.get(name) else continue
    if cast.is_direct() {
      record.add_advice(ballot, cast.square, was_played: cast.square == played)
    } else {
      record.add_lent_vote(ballot, cast.square)
    }
  }
}
