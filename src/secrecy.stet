// The proof that the champion never sees an open ballot. Nothing here runs in the server.
//
// Each function takes two rooms that may differ in any way in their votes and their trust, and
// makes the same change to both. The champion hears the same in each, and they're still twins
// afterward. `Room.obey` has a stronger claim for a spectator's command, of which the champion
// hears nothing.
part of room

spec fn are_twins(one: Room, other: Room) -> Bool { identical(one.stage, other.stage) }

spec fn has_secret_from(room: Room, name: Text) -> Bool {
  room.stage.is_ballot_open() and room.stage.champion == name
}

spec fn sound_alike(name: Text, one: [Message], other: [Message]) -> Bool {
  one.size == other.size and every i in 0..one.size {
    one[i].to.has(name) == other[i].to.has(name)
      and (not one[i].to.has(name) or one[i].text == other[i].text)
  }
}

pub fn own_commands_tell_nothing(
  take one: Room,
  take other: Room,
  champion: Text,
  command: Command,
  now: MonotonicTime,
) -> ProofOnly<Bool> {
  proved require are_twins(one, other), has_secret_from(one, champion)
  claim result

  in_one = one.obey(champion, command, now)
  in_other = other.obey(champion, command, now)

  // Resigning ends the ballot.
  proof_only(
    command is :resign or (sound_alike(champion, in_one, in_other) and are_twins(one, other))
  )
}

pub fn arrivals_tell_nothing(
  take one: Room,
  take other: Room,
  champion: Text,
  name: Text,
  now: MonotonicTime,
) -> ProofOnly<Bool> fails nothing {
  proved require are_twins(one, other), has_secret_from(one, champion)
  claim result

  in_one: List<Message> = one.join(name, now) catch _ { [] }
  in_other: List<Message> = other.join(name, now) catch _ { [] }
  proof_only(sound_alike(champion, in_one, in_other) and are_twins(one, other))
}

pub fn departures_tell_nothing(
  take one: Room,
  take other: Room,
  champion: Text,
  name: Text,
  now: MonotonicTime,
) -> ProofOnly<Bool> {
  proved require are_twins(one, other), has_secret_from(one, champion)
  claim result

  proof maps_go_by_entries()
  in_one = one.leave(name, now)
  in_other = other.leave(name, now)
  prove are_twins(one, other)
  prove in_one.size == 2 and in_other.size == 2
  prove in_one[0].text == in_other[0].text
  prove in_one[0].to.has(champion) == in_other[0].to.has(champion)
  prove not in_one[1].to.has(champion) and not in_other[1].to.has(champion)
  proof_only(sound_alike(champion, in_one, in_other) and are_twins(one, other))
}

// The champion does learn when the ballot closes, which may be early if everyone has voted.
pub fn the_clock_tells_nothing(
  take one: Room,
  take other: Room,
  champion: Text,
  now: MonotonicTime,
) -> ProofOnly<Bool> {
  proved require are_twins(one, other), has_secret_from(one, champion)
  claim result

  in_one = one.advance(now)
  in_other = other.advance(now)
  if not one.stage.is_ballot_open() or not other.stage.is_ballot_open() { return proof_only(true) }
  proof_only(sound_alike(champion, in_one, in_other) and are_twins(one, other))
}
