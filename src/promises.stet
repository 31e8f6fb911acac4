// The terms that the room's claims are written in. They come from NOTES.md, and call none of the
// room's methods, so a slip in one of those doesn't change them too. Nothing here runs in the
// server.
part of room

spec fn keeps_other_voices(before: Room, after: Room, name: Str) -> Bool {
  every other: Text {
    other == name or identical(after.voices.get(other), before.voices.get(other))
  }
}

spec fn has_no_votes(room: Room) -> Bool {
  every _, voice in room.voices { voice.vote is none }
}

// Whether every spectator is still one and has the same list, and a returning champion has none.
spec fn keeps_trust(before: Room, after: Room) -> Bool {
  every owner: Text {
    match before.voices.get(owner) {
      some(voice) => after.voices.get(owner) is some(kept) and kept.trusts == voice.trusts
      none => after.voices.get(owner) is not some(added) or added.trusts.is_empty()
    }
  }
}

// What `owner`'s vote should be once `speaker` has given the command.
spec fn vote_after(room: Room, speaker: Str, command: Command, owner: Text) -> Square? {
  stage = room.stage
  is_own = speaker == owner
  match command {
    :vote(square) | :choose(square)
      if is_own and stage.turn is :gallery and stage.board.is_legal(:gallery, square) => square
    :unvote if is_own => none
    :resign if stage.champion == speaker => none
    else => room.voices.get(owner)?.vote
  }
}

// Whom `owner` should trust once `speaker` has given the command.
spec fn trusts_after(room: Room, speaker: Str, command: Command, owner: Text) -> [Text] {
  if speaker == owner
      and command is :trust(names)
      and every trusted in names { trusted != owner and room.stage.people.has(trusted) } {
    return names
  }

  if room.voices.get(owner) is some(voice) { voice.trusts } else { [] }
}
