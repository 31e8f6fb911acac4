// The proof that the champion never sees an open ballot or a trust list. Nothing here runs in the
// server.
//
// Each function takes two rooms that are twins, and makes the same change to both. The champion
// hears the same in each, and they're still twins afterward. `Room.obey` has a stronger claim for a
// spectator's command, of which the champion hears nothing.
part of room

// Twins may differ in any way in their votes, their trust and their pauses in voting.
spec fn are_twins(one: Room, other: Room) -> Bool {
  identical(one.stage, other.stage) and one.line == other.line
}

spec fn sound_alike(name: Text, one: [Message], other: [Message]) -> Bool {
  one.size == other.size and every i in 0..one.size {
    one[i].to.has(name) == other[i].to.has(name)
      and (not one[i].to.has(name) or one[i].text == other[i].text)
  }
}

pub fn own_commands_tell_nothing(
  take one: Room,
  take other: Room,
  champion: Text,
  command: Command,
  now: MonotonicTime,
) -> ProofOnly<Bool> {
  proved require are_twins(one, other), one.stage.champion == champion
  claim result

  // The commands that change the stage have proofs of their own, to keep each search short.
  if command is :resign { return resigning_tells_nothing(one, other, champion, now) }
  if command is :move(square) {
    return moving_tells_nothing(one, other, champion, square, now)
  }

  if command is :choose(square) {
    return a_bare_square_tells_nothing(one, other, champion, square, now)
  }

  in_one = one.obey(champion, command, now)
  in_other = other.obey(champion, command, now)
  proof_only(sound_alike(champion, in_one, in_other) and are_twins(one, other))
}

// An open ballot is thrown away unseen, and leaves no mark on anyone's record.
fn resigning_tells_nothing(
  take one: Room,
  take other: Room,
  champion: Text,
  now: MonotonicTime,
) -> ProofOnly<Bool> {
  proved require are_twins(one, other), one.stage.champion == champion
  claim result

  expected = stage_after_resignation(one.stage, champion, now)
  in_one = one.obey(champion, :resign, now)
  prove identical(one.stage, expected)
  in_other = other.obey(champion, :resign, now)
  proof_only(
    sound_alike(champion, in_one, in_other) and are_twins(one, other) and has_no_votes(one)
  )
}

fn moving_tells_nothing(
  take one: Room,
  take other: Room,
  champion: Text,
  square: Square,
  now: MonotonicTime,
) -> ProofOnly<Bool> {
  proved require are_twins(one, other), one.stage.champion == champion
  claim result

  expected = stage_after_try(one.stage, champion, :move(square), now)
  in_one = one.obey(champion, :move(square), now)
  prove identical(one.stage, expected)
  in_other = other.obey(champion, :move(square), now)
  prove identical(other.stage, expected)
  proof_only(sound_alike(champion, in_one, in_other) and are_twins(one, other))
}

fn a_bare_square_tells_nothing(
  take one: Room,
  take other: Room,
  champion: Text,
  square: Square,
  now: MonotonicTime,
) -> ProofOnly<Bool> {
  proved require are_twins(one, other), one.stage.champion == champion
  claim result

  prove not one.voices.has(champion) and not other.voices.has(champion)
  expected = stage_after_try(one.stage, champion, :choose(square), now)
  in_one = one.obey(champion, :choose(square), now)
  prove identical(one.stage, expected)
  in_other = other.obey(champion, :choose(square), now)
  prove identical(other.stage, expected)
  proof_only(sound_alike(champion, in_one, in_other) and are_twins(one, other))
}

// The stage once the champion has tried a move, whether or not it's allowed. No claim of the room's
// uses this, so it may call the room's own code.
fn stage_after_try(before: Stage, champion: Text, command: Command, now: MonotonicTime) -> Stage {
  proved require before.has_ballots_for_votes()
  claim never panics
  claim terminates

  if command is :move(square) | :choose(square)
      and not before.is_ballot_open()
      and before.board.has_stack(:champion, square)
      and not before.board.is_barred(square)
      and (command is :move(_) or not before.must_type_move) {
    (_, board, next) = play_champion(before.board, champion, square)
    return stage_after(Stage { ..before, must_type_move: false }, board, next, now)
  }

  before
}

pub fn arrivals_tell_nothing(
  take one: Room,
  take other: Room,
  champion: Text,
  name: Text,
  now: MonotonicTime,
) -> ProofOnly<Bool> fails nothing {
  proved require are_twins(one, other), one.stage.champion == champion
  claim result

  in_one: List<Message> = one.join(name, now) catch _ { [] }
  in_other: List<Message> = other.join(name, now) catch _ { [] }
  proof_only(sound_alike(champion, in_one, in_other) and are_twins(one, other))
}

pub fn departures_tell_nothing(
  take one: Room,
  take other: Room,
  champion: Text,
  name: Text,
  now: MonotonicTime,
) -> ProofOnly<Bool> {
  proved require are_twins(one, other), one.stage.champion == champion
  claim result

  proof maps_go_by_entries()
  in_one = one.leave(name, now)
  in_other = other.leave(name, now)
  prove are_twins(one, other)
  prove in_one.size == 2 and in_other.size == 2
  prove in_one[0].text == in_other[0].text
  prove in_one[0].to.has(champion) == in_other[0].to.has(champion)
  prove not in_one[1].to.has(champion) and not in_other[1].to.has(champion)
  proof_only(sound_alike(champion, in_one, in_other) and are_twins(one, other))
}

// The champion does see a ballot that's due to close: its time is up, or everyone has voted.
pub fn the_clock_tells_nothing(
  take one: Room,
  take other: Room,
  champion: Text,
  now: MonotonicTime,
) -> ProofOnly<Bool> {
  proved require are_twins(one, other), one.stage.champion == champion
  claim result

  spec is_due =
    one.stage.is_ballot_open() and (is_due_to_close(one, now) or is_due_to_close(other, now))
  in_one = one.advance(now)
  in_other = other.advance(now)
  prove is_due or are_twins(one, other)
  prove is_due or in_one.size == in_other.size
  proof_only(is_due or (sound_alike(champion, in_one, in_other) and are_twins(one, other)))
}
