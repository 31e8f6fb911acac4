// The spectators' votes and trust, and the pause in voting after a ballot runs out of time.
part of room

const vote_pause_time = 2s

fn Room.vote(edit self, name: Str, square: Square, now: MonotonicTime) -> List<Message> {
  if not @voices.has(name) { fail Refusal.not_spectator }
  if not @stage.is_ballot_open() { fail Refusal.no_ballot }
  if @is_voting_paused(now) { fail Refusal.just_closed }
  if not @stage.board.has_stack(:gallery, square) { fail Refusal.no_stack }

  verb = if @voices.any((_, voice) => voice.vote == square) { "votes for" } else { "proposes" }
  @voices[name].vote = square
  [@to_gallery("{name} {verb} {picture.describe_move(@stage.board, square)}.")]
}

fn Room.unvote(edit self, name: Str) -> List<Message> {
  if not @voices.has(name) { fail Refusal.not_spectator }
  if @voices[name].vote is none { fail Refusal.no_vote }
  @voices[name].vote = none
  [@to_gallery("{name} takes their vote back.")]
}

fn Room.clear_votes(edit self) {
  claim keeps_trust(old self, self, seated: none) and has_no_votes(self)

  for _, edit voice in @voices { voice.vote = none }
}

// Lent votes don't close a ballot early, since their owners may still want to override them.
fn Room.has_everyone_voted(self) -> Bool {
  not @voices.is_empty() and @voices.all((_, voice) => voice.vote is not none)
}

// Votes for this ballot may still be on their way, so voting pauses.
fn Room.time_out_ballot(edit self, now: MonotonicTime) -> List<Message> {
  proved require @stage.is_ballot_open()

  messages = @close_ballot(now)
  @voting_paused_at = now
  messages
}

// Whether a vote may have been meant for a ballot that has just run out of time. The next ballot
// opened no sooner than that, so the pause never takes more than half of it.
fn Room.is_voting_paused(self, now: MonotonicTime) -> Bool {
  @voting_paused_at is some(closed) and now - closed < min(vote_pause_time, @stage.pace.ballot / 2)
}

// The champion can be on a list, and is passed over until they're back in the gallery.
fn Room.trust(edit self, name: Str, trusted: [Text]) -> List<Message> {
  if not @voices.has(name) { fail Refusal.not_spectator }
  if trusted.has(name) { fail Refusal.trusts_self }
  if not trusted.all(other => @stage.people.has(other)) { fail Refusal.unknown_person }
  @voices[name].trusts = trusted
  if trusted.is_empty() { return [to_one(name, "You trust nobody.")] }
  [to_one(name, "When you don't vote, you follow {trusted.join(", then ")}.")]
}

fn strike_from_lists(edit voices: Map<Text, Voice>, name: Str) {
  claim every other: Text { voices.has(other) == (old voices).has(other) }
  claim every other, voice in voices {
    voice.vote == (old voices)[other].vote
      and voice.trusts == (old voices)[other].trusts.filter(trusted => trusted != name)
  }

  for _, edit voice in voices { voice.trusts.retain(trusted => trusted != name) }
}
