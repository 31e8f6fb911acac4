// Finds where a spectator's vote goes, by following chains of trust.
import ./race { Square }

// What one spectator has said: a vote in the open ballot, and whom they trust, best first.
pub data Voice { vote: Square? = none, trusts: List<Text> = [] }

// Whether `giver`'s vote may pass on to `receiver`. A direct vote never passes on.
pub spec fn lends_to(voices: Map<Text, Voice>, giver: Text, receiver: Text) -> Bool {
  voices.get(giver) is some(voice)
    and voice.vote is none
    and voice.trusts.has(receiver)
    and voices.has(receiver)
}

spec fn is_path(voices: Map<Text, Voice>, spectator: Text, path: [Text]) -> Bool {
  path.size > 0
    and path[0] == spectator
    and every i in 1..path.size { lends_to(voices, path[i - 1], path[i]) }
}

spec fn has_voted(voices: Map<Text, Voice>, name: Text) -> Bool {
  voices.get(name) is some(voice) and voice.vote is not none
}

// Whether `chain` leads from the spectator, along trust that was really lent, to someone who voted.
pub spec fn is_chain(voices: Map<Text, Voice>, spectator: Text, chain: [Text]) -> Bool {
  is_path(voices, spectator, chain) and has_voted(voices, chain[chain.size - 1])
}

// Whether a vote that has come through `behind` can't get from `name` to a voter without circling.
spec fn is_blocked(voices: Map<Text, Voice>, behind: [Text], name: Text) -> Bool {
  every chain: List<Text> {
    not is_chain(voices, name, chain) or any person in chain { behind.has(person) }
  }
}

// Whether the last of `behind` only passes over blocked names on their list to get to `next`.
spec fn skips_only_blocked(voices: Map<Text, Voice>, behind: [Text], next: Text) -> Bool {
  behind.last() is some(giver)
    and voices.get(giver) is some(voice)
    and every at, name in voice.trusts {
      voice.trusts[..at + 1].has(next) or is_blocked(voices, behind, name)
    }
}

// Whether every step of the chain takes the first name that can lead to a voter.
pub spec fn is_in_order(voices: Map<Text, Voice>, chain: [Text]) -> Bool {
  every i in 1..chain.size { skips_only_blocked(voices, chain[..i], chain[i]) }
}

// Returns the people that a spectator's vote passes through, from the spectator to someone who
// voted, or none if there's no such chain. The search is depth first, and skips any name that it
// has already tried. So a circle or a dead end falls back to the next name listed.
pub fn find_chain(voices: Map<Text, Voice>, spectator: Text) -> List<Text>? {
  require voices.has(spectator)
  claim terminates  // No circle is followed forever.
  claim if has_voted(voices, spectator) { result is some(found) and found.size == 1 }
  claim if result is some(found) {
    is_chain(voices, spectator, found) and is_in_order(voices, found)
  }

  // No circle or dead end swallows a vote that could have been counted.
  claim if result is none {
    every other: List<Text> { not is_chain(voices, spectator, other) }
  }

  var chain: List<Text> = [spectator], tried = Set<Text>()
  tried.add(spectator)
  while chain.last() is some(holder) {
    decreases (voices.count((name, _) => not tried.has(name)), chain.size)
    invariant tried.has(spectator)
    invariant if has_voted(voices, spectator) { chain.size == 1 }
    invariant chain.is_empty() or is_path(voices, spectator, chain)
    invariant is_in_order(voices, chain)
    invariant every name in tried { chain.has(name) or is_exhausted(voices, tried, name) }

    voice = voices[holder]
    if voice.vote is not none { return chain }
    if voice.trusts.find_where(name => voices.has(name) and not tried.has(name)) is some(at) {
      next = voice.trusts[at]
      prove every name in voice.trusts[..at] { is_blocked(voices, chain, name) } by {
        tried_is_blocked(voices, tried, chain, name)
      }

      prove skips_only_blocked(voices, chain, next)
      spec before = chain
      tried.add(next)
      chain.push(next)
      prove chain[..before.size] == before
      prove every i in 1..before.size { chain[..i] == before[..i] }
    } else {
      spec before = chain
      _ = chain.pop()
      prove every i in 1..chain.size { chain[..i] == before[..i] }
    }
  }

  proof tried_is_blocked(voices, tried, chain, spectator)
  none
}

// Whether the person hasn't voted, and everyone they lend to has been tried.
spec fn is_exhausted(voices: Map<Text, Voice>, tried: Set<Text>, name: Text) -> Bool {
  voices.get(name) is some(voice)
    and voice.vote is none
    and every trusted in voice.trusts { not voices.has(trusted) or tried.has(trusted) }
}

// There's no point in trying a name twice.
proof fn tried_is_blocked(voices: Map<Text, Voice>, tried: Set<Text>, behind: [Text], start: Text) {
  require every name in tried { behind.has(name) or is_exhausted(voices, tried, name) }
  claim if tried.has(start) or not voices.has(start) { is_blocked(voices, behind, start) }

  prove every chain: List<Text> {
    if tried.has(start) and is_chain(voices, start, chain) {
      any person in chain { behind.has(person) }
    }
  } by {
    stays_inside(voices, tried, behind, start, chain)
  }
}

// A path can only leave the names that were tried through someone who is behind.
proof fn stays_inside(
  voices: Map<Text, Voice>,
  tried: Set<Text>,
  behind: [Text],
  start: Text,
  path: [Text],
) {
  require every name in tried { behind.has(name) or is_exhausted(voices, tried, name) }
  claim if tried.has(start) and is_path(voices, start, path) {
    tried.has(path[path.size - 1]) or any person in path { behind.has(person) }
  }

  if path.size > 1 {
    stays_inside(voices, tried, behind, start, path[..path.size - 1])
  }
}
